// The lists, and their pages.
import json
import random
import server/scenarios { TestClient }
import ./support/requests { add, after, found_team, sign_up, sol, with_server }
import ./support/set_ups { camera_owner, camera_with_arm, mast_down, measured_start, plain_owner }

with scenarios

test "activities, states and teams are listed by name, a page at a time" {
  with_server(() => {
    ann = plain_owner()
    for name in ["c", "a", "b"] {
      _ = ann.put("/activities/{name}", `{"team":"t","duration":1}`)
      _ = ann.put("/states/{name}", `{"team":"t","values":["on"]}`)
    }

    for name in ["b", "a"] { _ = found_team(ann, name) }
    for (list, last) in [("activities", "c"), ("states", "c"), ("teams", "t")] {
      first = json.parse(ann.get("/{list}?limit=2").body)
      expect first.at(list).items().map(row => row.at("name").text()) == ["a", "b"]

      rest = json.parse(ann.get("/{list}?limit=2&from={first.at("next").text()}").body)
      expect rest.at(list).items().map(row => row.at("name").text()) == [last]
      expect rest.at("next").opt_text() is none
    }
  })
}

test "a list's limit is from 1 to 200" {
  with_server(() => {
    ann = plain_owner()
    for list in ["activities", "states", "teams", "sequences"] {
      for (limit, status) in [(200, 200), (0, 400), (201, 400)] {
        expect ann.get("/{list}?limit={limit}").status() == status
      }
    }
  })
}

test "a list's pages are full, apart from the last, and have each sequence once" {
  with_server(() => {
    (ann, bo) = (camera_owner(), sign_up("bo"))
    ids = [ann, bo, ann, ann, bo, ann].map(
      who => who.post("/sequences", sol(mast_down)).text_at("id")
    )
    for (mine, expected) in [(false, ids), (true, [0, 2, 3, 5].map(i => ids[i]))] {
      for limit in 1..=7 {
        var from: Text? = ""
        for chunk in expected.chunks(limit) {
          cursor = from else panic("the list ended early")
          page = json.parse(ann.get("/sequences?mine={mine}&limit={limit}&from={cursor}").body)
          expect page.at("sequences").items().map(listed => listed.at("id").text()) == chunk
          from = page.at("next").opt_text()
        }

        expect from is none
      }
    }
  })
}

// Returns each row of the whole list, as JSON.
fn rows_listed(reader: TestClient, mine: Bool, limit: Int) -> List<Text> {
  var rows = List<Text>(), from = ""
  loop {
    page = json.parse(reader.get("/sequences?mine={mine}&limit={limit}&from={from}").body)
    rows += page.at("sequences").items().map(row => row.json())
    from = page.at("next").opt_text() else return rows
  }
}

test "the list gives each sol the verdict that reading it does, whatever the order of saving" (
  seed: u64,
) {
  set_time_limit(120s)
  with_server(() => {
    planners = [camera_with_arm(), sign_up("bo")]
    var rng = random.new(seed)
    owners = List.filled_by(10, _ => rng.below(2))
    ids = owners.map(owner => add(planners[owner], sol(measured_start, [("unstow", 0)])))

    // Most come to follow one of the three before them in another order.
    var order = List.filled_by(ids.size, i => i)
    rng.shuffle(edit order)
    for place, i in order {
      earlier = order.get(place - 1 - rng.below(3)) else continue
      step = (["drill", "drill", "rest"][rng.below(3)], rng.below(9))
      expect planners[owners[i]].put("/sequences/{ids[i]}", sol(after(ids[earlier]), [step]))
          .status()
        == 200
    }

    for mine in [false, true] {
      rows = rows_listed(planners[0], mine, 1 + rng.below(10)).map(row => json.parse(row))
      expect rows.map(row => row.at("id").text())
        == order.sorted().filter(i => not mine or owners[i] == 0).map(i => ids[i])
      for row in rows {
        shown = json.parse(planners[0].get("/sequences/{row.at("id").text()}").body)
        expect row.at("valid").bool() == shown.at("valid").bool()
        expect row.at("valid").bool()
          or row.at("first_violation").json() == shown.at("violations").item(0).json()
      }
    }
  })
}
