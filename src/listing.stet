// The list of sequences, with each one's verdict.
import json { Json }
import server/http { Request, SignedIn }
import server/store
import ./handover
import ./paging { Wanted }
import ./replay { Outcomes }
import ./room
import ./state { database, SavedSequence, State }
import ./violation { Violation }

pub data Summary is Json {
  id: Text,
  title: Text,
  planner: Text,
  follows: Text?,
  valid: Bool,
  first_violation: Violation?,
}

pub data SequenceList is Json { sequences: List<Summary>, next: Text? }
pub data Filter is http.Query { mine: Bool = false }

const time_for_rows = 250ms
const max_time_per_page = 10s

// One sequence can take seconds to play, so a page ends early once it has used its time. Otherwise
// one planner's sequences could keep everyone from reading the list.
//
// Each page has to catch up with the sequences that its rows follow. So that this doesn't become
// most of the work, it gets as long again for rows of its own.
pub fn list(
  caller: SignedIn<Text>,
  request: Request,
  wanted: Wanted,
  filter: Filter,
) -> SequenceList {
  (started, state, room_at_start) = (Clock.monotonic(), database.state(), room.left())
  var listed = SequenceList { sequences: [], next: wanted.from }
  var played = Outcomes(), catching_up = 0s
  while listed.sequences.size < wanted.limit and listed.next is some(from) {
    one = next_row(state.value, caller.id, filter, from)
    listed.next = one.next
    row = one.items.first() else break
    if row.follows is some(earlier) {
      paused = Clock.monotonic()
      replay.add_stored(edit played, request, state.value, earlier)
      catching_up += Clock.monotonic() - paused
    }

    replay.add_stored(edit played, request, state.value, row.id)
    listed.sequences.push(summary(state.value, row, played))
    allowed = min(time_for_rows + catching_up * 2, max_time_per_page)
    if Clock.monotonic() - started >= allowed { break }

    // What it has played may hand on many states, which mustn't crowd out others' saves.
    if room.is_half_used(room_at_start) { break }
  }

  listed
}

data Row { id: Text, title: Text, planner: Text, follows: Text? }

fn next_row(state: State, member: Str, filter: Filter, from: Str) -> store.Page<Row> {
  if filter.mine {
    state.sequences
      .all_with_key(it => it.owner, member)
      .page(from, 1, (id, saved) => Row(id, saved))
  } else {
    state.sequences.all().page(from, 1, (id, saved) => Row(id, saved))
  }
}

fn Row.new(id: Str, saved: SavedSequence) -> Row {
  Row { id, title: saved.sequence.title, planner: saved.planner, follows: saved.sequence.follows }
}

fn summary(state: State, row: Row, played: Outcomes) -> Summary {
  proved require replay.are_as_stored(played, state) and played.has(row.id)
  claim state.sequences.row(row.id) is some(saved) and {
    inherited = replay.handed_on_by(played, saved.sequence.follows)
    found = handover.violations(saved.sequence, inherited, state.dictionary_for(saved.sequence))
    result.valid == found.is_empty() and result.first_violation == found.first()
  }

  Row { id, title, planner, follows } = row
  first_violation = played[id].violation
  Summary { id, title, planner, follows, valid: first_violation is none, first_violation }
}
