// Teams, their members and the states that they declare.
import json
import tasks
import server/scenarios { anonymous, as_user, kill, start }
import ./support/requests { define, found_team, sign_up, with_server }
import ./support/set_ups { camera_owner }

with scenarios

test "a team starts with its founder, and keeps its name after a crash" {
  with_server(() => {
    (ann, bo) = (sign_up("ann"), sign_up("bo"))
    expect found_team(anonymous(), "camera").status() == 401
    expect found_team(ann, "Camera").status() == 400
    expect found_team(ann, "camera").json_at("members") == `["ann"]`

    kill()
    start([])
    expect found_team(bo, "camera").status() == 409
  })
}

test "when two members found the same team at once, only one gets it" {
  with_server(() => {
    people = [sign_up("ann"), sign_up("bo")]
    statuses = simulate(only: [], () => tasks.map(people, who => found_team(who, "arm").status()))
    expect statuses.sorted() == [201, 409]
  })
}

test "members add and remove each other, and outsiders can't" {
  with_server(() => {
    (ann, bo) = (sign_up("ann"), sign_up("bo"))
    _ = found_team(ann, "camera")
    expect bo.put("/teams/camera/members/bo", "").status() == 403
    expect ann.put("/teams/camera/members/nobody", "").status() == 404
    expect ann.put("/teams/drill/members/bo", "").status() == 404
    for _ in 0..2 {
      expect ann.put("/teams/camera/members/bo", "").json_at("members") == `["ann","bo"]`
    }

    expect bo.delete("/teams/camera/members/ann").status() == 200
    expect ann.put("/teams/camera/members/ann", "").status() == 403
    expect ann.get("/teams").json_at("teams") == `[{"name":"camera","members":["bo"]}]`
  })
}

test "a member can be added and removed whatever their name, and then has no rights" {
  name = each("dana@example.org", "a@b", "x+y@example.org", "@a", "a@b@c", "Éva Diaz", "a%2f?#")
  with_server(() => {
    ann = camera_owner()
    login = json.object().put("name", name).put("password", "a long password").finish()
    member = as_user("member").with_login(anonymous().post("/join", login))
    plain = name.percent_encode().replace("%40", "@").replace("%2B", "+")
    added = ann.put("/teams/camera/members/{plain}", "")
    expect added.status() == 200 and added.json_at("members") == "[\"ann\",\"{name}\"]"
    expect define(member, "image", `"duration":1`).status() == 201

    removed = ann.delete("/teams/camera/members/{name.upper_ascii().percent_encode()}")
    expect removed.status() == 200 and removed.json_at("members") == `["ann"]`
    for refusal in [
      define(member, "image", `"duration":2`),
      member.put("/states/lamp", `{"team":"camera","values":["on"]}`),
      member.put("/teams/camera/members/{plain}", ""),
    ] {
      expect refusal.status() == 403 and refusal.text_at("error") == "not_in_team"
    }

    expect ann.put("/teams/camera/members/nobody@example.org", "").status() == 404
  })
}

test "a founder who's named by an e-mail address can be removed, unless she's the last member" {
  with_server(() => {
    (ann, dana) = (sign_up("ann"), sign_up("dana@example.org"))
    _ = found_team(dana, "camera")
    expect dana.delete("/teams/camera/members/dana@example.org").status() == 409
    _ = dana.put("/teams/camera/members/ann", "")
    expect ann.delete("/teams/camera/members/dana@example.org").status() == 200
    for _ in 0..2 {
      expect dana.delete("/teams/camera/members/ann").status() == 403
      kill()
      start([])
    }
  })
}

test "when a team's last two members leave at once, one has to stay" {
  with_server(() => {
    people = [(sign_up("ann"), "ann"), (sign_up("bo"), "bo")]
    _ = found_team(people[0].0, "camera")
    _ = people[0].0.put("/teams/camera/members/bo", "")
    statuses = simulate(only: [], () => {
      tasks.map(people, ((who, name)) => who.delete("/teams/camera/members/{name}").status())
    })

    expect statuses.sorted() == [200, 409]
  })
}

test "a team declares a state, and can only add to its values" {
  with_server(() => {
    (ann, bo) = (sign_up("ann"), sign_up("bo"))
    _ = (found_team(ann, "camera"), found_team(bo, "drill"), found_team(ann, "radio"))
    declaration = `{"team":"camera","values":["up","down"]}`
    expect bo.put("/states/mast", declaration).status() == 403
    expect ann.put("/states/mast", `{"team":"camera","values":[]}`).status() == 400
    expect ann.put("/states/mast", `{"team":"camera","values":["up"]}`).status() == 201
    expect ann.put("/states/mast", declaration).status() == 200

    expect bo.put("/states/mast", declaration.replace("camera", "drill")).status() == 403
    expect ann.put("/states/mast", declaration.replace("camera", "radio")).status() == 409
    expect ann.put("/states/mast", declaration.replace("down", "half")).status() == 409
    expect bo.get("/states").json_at("states")
      == `[{"name":"mast","team":"camera","values":["up","down"]}]`
  })
}
