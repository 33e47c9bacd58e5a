// Lists 3,000 ordinary sols that were saved ten chains at a time, and as many separate ones.
import tasks
import web
import /test/support/driver {
  afresh, call, check_list_time, define, delete_all, sol_of, steps_of, time_list,
}

// It has 8 heaters and 100 images.
fn save_ordinary(api: web.Client, follows: Text?) -> Text {
  steps = steps_of("heater", 8, 0) + steps_of("img", 100, 100)
  saved = call(api, "POST", "/sequences", sol_of(steps, follows))
  if not saved.at("valid").bool() { panic("an ordinary sol is invalid") }
  saved.at("id").text()
}

fn main() {
  afresh("lists", "1G", api => {
    _ = define(api, "heater", `'duration':88775,'energy':5000,'data':10`)
    _ = define(api, "img", `'duration':10,'energy':20,'data':100`)
    separate = List.filled_by(3_000, _ => save_ordinary(api, none))
    usual = time_list(api, false, separate)
    delete_all(api, separate)

    var ids = List<Text>()
    for round in 0..300 {
      ids += tasks.map_index(
        10,
        i => save_ordinary(api, if round % 30 == 0 { none } else { ids[ids.size - 10 + i] }),
      )
    }

    check_list_time(api, ids, usual)
  })
}
