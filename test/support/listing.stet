// Reads and times the list of sequences, and saves the chains that make it slowest.
import tasks
import web
import ./driver { call }

// Returns the ids on each page of the list.
pub fn pages(api: web.Client, mine: Bool) -> List<List<Text>> {
  var found = List<List<Text>>(), from = ""
  loop {
    page = call(api, "GET", "/sequences?limit=200&mine={mine}&from={from}")
    found.push(page.at("sequences").items().map(listed => listed.at("id").text()))
    from = page.at("next").opt_text() else return found
  }
}

// Returns the best time of three readings of the whole list, which has to have just these.
pub fn time_list(api: web.Client, mine: Bool, ids: [Text]) -> Duration {
  times = List.filled_by(3, _ => {
    started = Clock.monotonic()
    if pages(api, mine).flat_map(page => page) != ids.sorted() { panic("the list is wrong") }
    Clock.monotonic() - started
  })

  times.sorted()[0]
}

// Listing sols in chains takes at most three times as long as listing as many separate ones.
pub fn check_list_time(api: web.Client, ids: [Text], separate: Duration) {
  for mine in [false, true] {
    time = time_list(api, mine, ids)
    if time > separate * 3 {
      panic("the list took {time} with chains, and {separate} without")
    }
  }
}

// Saves this many sols in chains of 30, ten chains at a time: the first sol of each, then the
// second of each, and so on. `save_after` saves one that follows the id it's given, and returns its
// own.
pub fn save_side_by_side<E>(
  count: Int,
  save_after: concurrent fn(Text?) -> Text fails E,
) -> List<Text> {
  require count % 300 == 0

  var ids = List<Text>()
  for round in 0..count / 10 {
    ids += tasks.map_index(10, i => {
      save_after(if round % 30 == 0 { none } else { ids[ids.size - 10 + i] })
    })
  }

  ids
}
