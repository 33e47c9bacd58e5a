// The teams, activities and sols that several scenes begin with.
import server/scenarios { Reply, TestClient }
import ./requests { add, after, define, found_team, sign_up, sol }

// Returns Ann, the only member of the team "t", which has nothing yet.
pub fn plain_owner() -> TestClient {
  ann = sign_up("ann")
  _ = found_team(ann, "t")
  ann
}

pub const plain_start = `"battery":{"capacity":100,"initial":100},"memory":{"capacity":100}`

// Returns Ann, whose team "camera" has the state "mast".
pub fn camera_owner() -> TestClient {
  ann = sign_up("ann")
  _ = found_team(ann, "camera")
  _ = ann.put("/states/mast", `{"team":"camera","values":["up","down"]}`)
  ann
}

// Returns Ann, whose team also has the activities "raise", "image" and "panorama". A panorama takes
// 35 seconds and 30 units of energy.
pub fn camera_with_activities() -> TestClient {
  ann = camera_owner()
  for (name, fields) in [
    ("raise", `"duration":5,"leaves":{"mast":"up"}`),
    ("image", `"duration":10,"energy":10,"data":20,"requires":{"mast":"up"}`),
    ("panorama", `"steps":[{"activity":"raise"},{"activity":"image","repeat":3}]`),
  ] {
    expect define(ann, name, fields).status() == 201
  }

  ann
}

// With this, a panorama that starts at 0 empties the battery during second 30.
pub const hungry_image = `"duration":10,"energy":20,"data":20,"requires":{"mast":"up"}`

pub const mast_down =
  `"battery":{"capacity":100,"initial":50},"memory":{"capacity":1000},"states":{"mast":"down"}`

pub const measured_start = `"battery":{"capacity":100,"initial":100,"minimum":20},`
  + `"memory":{"capacity":100,"initial":0},"states":{"arm":"stowed"}`

pub fn with_memory(initial: Int) -> Text {
  measured_start.replace(`"initial":0`, "\"initial\":{initial}")
}

pub const unstow = `"duration":10,"energy":10,"requires":{"arm":"stowed"},"leaves":{"arm":"out"}`

pub const drill = `"duration":10,"energy":30,"data":40,"requires":{"arm":"out"}`

// Returns Ann, whose team also has the state "arm", and can "unstow", "drill" and "rest".
pub fn camera_with_arm() -> TestClient {
  ann = camera_owner()
  _ = ann.put("/states/arm", `{"team":"camera","values":["stowed","out"]}`)
  _ = define(ann, "unstow", unstow)
  _ = define(ann, "drill", drill)
  _ = define(ann, "rest", `"duration":10,"energy":-50,"data":-100`)
  ann
}

// Ann's sol `a` unstows the arm. `b` and `c` follow it in turn, and each drills. Those two belong
// to `planner`, who is Ann or Bo.
pub data Chain { ann: TestClient, planner: TestClient, a: Text, b: Text, c: Text }

pub type Planner = ann | bo

pub fn Chain.new(followed_by: Planner) -> Chain {
  ann = camera_with_arm()
  planner = if followed_by is :ann { ann } else { sign_up("bo") }
  a = add(ann, sol(measured_start, [("unstow", 7)]))
  b = add(planner, sol(after(a), [("drill", 0)]))
  Chain { ann, planner, a, b, c: add(planner, sol(after(b), [("drill", 5)])) }
}

// Adds empty sols after `c`, each following the last, and returns the last one's id.
pub fn Chain.extend_to(self, length: Int) -> Text {
  var last = @c
  for _ in 3..length { last = add(@planner, sol(after(last))) }
  last
}

// Saves `a` again with this start.
pub fn Chain.restart(self, opening: Str) -> Reply {
  @ann.put("/sequences/{@a}", sol(opening, [("unstow", 7)]))
}
