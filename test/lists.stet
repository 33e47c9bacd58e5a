// Times the built server's list over chains that were saved in different orders. These pages are
// ended by their limit, and those in slow/lists.stet by their time.
import tasks
import web
import ./support/driver { afresh, call, check_list_time, define, delete_all, save, sol, time_list }

// Saves the first sol of each of ten chains, then the second of each, and so on up to 30.
fn save_side_by_side(api: web.Client, activity: Str) -> List<Text> {
  var ids = List<Text>()
  for _ in 0..30 {
    ids += tasks.map_index(10, i => save(api, sol(activity, 1, 0, ids.get(ids.size - 10 + i))))
  }

  ids
}

fn lists_of_chains(api: web.Client) {
  _ = define(api, "night", `'duration':20000,'energy':5000`)

  // Each of these comes to follow one that was saved after it.
  nights = List.filled_by(1_500, _ => save(api, sol("night", 1, 0)))
  separate_nights = time_list(api, false, nights)
  for i in 1..nights.size {
    if i % 30 != 0 {
      _ = call(api, "PUT", "/sequences/{nights[i - 1]}", sol("night", 1, 0, nights[i]))
    }
  }

  check_list_time(api, nights, separate_nights)
  delete_all(api, nights)

  side_by_side = List.filled_by(5, _ => save_side_by_side(api, "night")).flat_map(ids => ids)
  check_list_time(api, side_by_side, separate_nights)
}

fn main() { afresh("chains", "1G", lists_of_chains) }
