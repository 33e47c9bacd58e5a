// Logging in and out.
import json
import server/scenarios { Reply, anonymous, as_user }
import ./support/requests { with_server }
import ./support/set_ups { plain_owner }

with scenarios

fn log_in(password: Str) -> Reply {
  anonymous().post("/login", json.object().put("name", "ann").put("password", password).finish())
}

test "logging in gives a second token, and logging out ends just that one" {
  with_server(() => {
    first = plain_owner()
    expect log_in("a wrong password").status() == 401

    login = log_in("ann password")
    expect login.status() == 200
    second = as_user("ann again").with_login(login)
    expect second.post("/logout", "").status() == 204
    expect second.get("/teams").status() == 401 and first.get("/teams").status() == 200
  })
}
