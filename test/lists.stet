// Times the built server's list over chains that were saved in different orders. These pages are
// ended by their limit, and those in slow/lists.stet by their time.
import web
import ./support/driver { afresh, call, define, delete_all, save, sol }
import ./support/listing { check_list_time, save_side_by_side, time_list }

fn lists_of_chains(api: web.Client) {
  _ = define(api, "night", `'duration':20000,'energy':5000`)

  // Each of these comes to follow one that was saved after it.
  nights = List.filled_by(1_500, _ => save(api, sol("night", 1, 0)))
  separate_nights = time_list(api, false, nights)
  for i in 1..nights.size {
    if i % 30 != 0 {
      _ = call(api, "PUT", "/sequences/{nights[i - 1]}", sol("night", 1, 0, nights[i]))
    }
  }

  check_list_time(api, nights, separate_nights)
  delete_all(api, nights)

  side_by_side = save_side_by_side(1_500, follows => save(api, sol("night", 1, 0, follows)))
  check_list_time(api, side_by_side, separate_nights)
}

fn main() { afresh("chains", "1G", lists_of_chains) }
