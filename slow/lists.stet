// Lists 3,000 ordinary sols that were saved ten chains at a time, and as many separate ones.
import web
import /test/support/driver { afresh, call, define, delete_all, sol_of, steps_of }
import /test/support/listing { check_list_time, save_side_by_side, time_list }

// It has 8 heaters and 100 images.
fn save_ordinary(api: web.Client, follows: Text?) -> Text {
  steps = steps_of("heater", 8, 0) + steps_of("img", 100, 100)
  saved = call(api, "POST", "/sequences", sol_of(steps, follows))
  if not saved.at("valid").bool() { panic("an ordinary sol is invalid") }
  saved.at("id").text()
}

fn main() {
  afresh("lists", "1G", api => {
    _ = define(api, "heater", `'duration':88775,'energy':5000,'data':10`)
    _ = define(api, "img", `'duration':10,'energy':20,'data':100`)
    separate = List.filled_by(3_000, _ => save_ordinary(api, none))
    usual = time_list(api, false, separate)
    delete_all(api, separate)

    side_by_side = save_side_by_side(3_000, follows => save_ordinary(api, follows))
    check_list_time(api, side_by_side, usual)
  })
}
