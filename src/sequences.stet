// The routes for planners' sequences. A verdict is never stored, so it always follows the
// definitions as they are now.
import error
import format
import json { Json }
import server/http { Created, Reply, Request, Response, SignedIn }
import server/verbs { Verbs }
import ./access
import ./activity { Invalid }
import ./dictionary { Dictionary }
import ./paging { Wanted }
import ./refusals
import ./sequence { Sequence }
import ./state { database, SavedSequence, State }
import ./teams
import ./timeline
import ./timeline_view { Interval, TimelineView }
import ./violation { Violation }

// For routes that play sequences through. The largest takes several seconds, and about half of
// this memory.
pub const playing_limits = http.Options { cpu: 60s, time_limit: 2m, memory: 1 << 30 }

pub fn add_routes(edit router: http.Router<Text>) {
  router.write("DELETE /sequences/:id", delete)

  router.with(http.Options { ..playing_limits, max_body: 2_000_000 }, group => {
    group.read("GET /sequences", list)
    group.read("GET /sequences/:id", show)
    group.read("GET /sequences/:id/timeline", show_timeline)
    group.write("POST /sequences", create)
    group.write("PUT /sequences/:id", update)
  })
}

const violations_per_page = 100

data Verdict is Json { valid: Bool, violation_count: Int, violations: List<Violation> }

// Whether the verdict says what these violations do, and lists them from `skip` on.
spec fn Verdict.tells(self, found: [Violation], skip: Int) -> Bool {
  @valid == found.is_empty()
    and @violation_count == found.size
    and @violations.size == min(max(found.size - skip, 0), 100)
    and every index, listed in @violations { listed == found[skip + index] }
}

fn judge(planned: Sequence, activities: Dictionary, skip: Size = 0) -> Verdict {
  claim result.tells(timeline.play(planned.start(), planned.steps, activities).violations, skip)

  violations = timeline.play(planned.start(), planned.steps, activities).violations
  Verdict {
    valid: violations.is_empty(),
    violation_count: violations.size,
    violations: violations[min(skip, violations.size)..].first_items(violations_per_page),
  }
}

data SequenceView is Json {
  id: Text,
  planner: Text,
  version: Int,
  verdict: format.Flat<Verdict>,
  sequence: Sequence? = none,  // A reply to a save doesn't repeat it.
}

fn view(id: Str, saved: SavedSequence, verdict: Verdict) -> SequenceView {
  SequenceView { id, planner: saved.planner, version: saved.version, verdict: format.Flat(verdict) }
}

data Skip is http.Query { skip_violations: Size = 0 }

fn show(_: SignedIn<Text>, request: Request, id: Str, skip: Skip) -> SequenceView {
  database.read(
    request,
    state => full_view(state, id, error.found(state.sequences.get(id)), skip.skip_violations),
  )
}

fn full_view(state: State, id: Str, saved: SavedSequence, skip: Size) -> SequenceView {
  claim result.verdict.value.tells(
    timeline.play(
      saved.sequence.start(),
      saved.sequence.steps,
      state.dictionary_for(saved.sequence),
    ).violations,
    skip,
  )

  verdict = judge(saved.sequence, state.dictionary_for(saved.sequence), skip)
  SequenceView { ..view(id, saved, verdict), sequence: saved.sequence }
}

data Sampling is http.Query { interval: Interval? = none }

fn show_timeline(_: SignedIn<Text>, request: Request, id: Str, sampling: Sampling) -> Response {
  body = database.read(request, state => {
    planned = error.found(state.sequences.get(id)).sequence
    json.encode(timeline_of(state, planned, sampling.interval))  // It may be large.
  })

  http.json(200, body)
}

fn timeline_of(state: State, planned: Sequence, interval: Interval?) -> TimelineView {
  claim result.valid
    == timeline.play(planned.start(), planned.steps, state.dictionary_for(planned)).violations
      .is_empty()

  timeline_view.of(
    timeline.play(planned.start(), planned.steps, state.dictionary_for(planned)),
    planned.start().memory,
    interval,
  )
}

data Summary is Json {
  id: Text,
  title: Text,
  planner: Text,
  valid: Bool,
  first_violation: Violation?,
}

data SequenceList is Json { sequences: List<Summary>, next: Text? }
data Filter is http.Query { mine: Bool = false }

const time_per_page = 250ms

// One sequence can take seconds to play, so a page ends early once it has used its time. Otherwise
// one planner's sequences could keep everyone from reading the list.
fn list(caller: SignedIn<Text>, request: Request, wanted: Wanted, filter: Filter) -> SequenceList {
  started = Clock.monotonic()
  var listed = SequenceList { sequences: [], next: wanted.from }
  while listed.sequences.size < wanted.limit and listed.next is some(from) {
    one = database.read(request, state => list_one(state, caller.id, filter, from))
    listed.sequences += one.sequences
    listed.next = one.next
    if Clock.monotonic() - started >= time_per_page { break }
  }

  listed
}

fn list_one(state: State, member: Str, filter: Filter, from: Str) -> SequenceList {
  // `page` also looks at the row after its last, so nothing is played inside it.
  page = if filter.mine {
    state.sequences.all_with_key(it => it.owner, member).page(from, 1, (id, saved) => (id, saved))
  } else {
    state.sequences.all().page(from, 1, (id, saved) => (id, saved))
  }

  SequenceList {
    sequences: page.items.map(((id, saved)) => summary(state, id, saved)),
    next: page.next,
  }
}

fn summary(state: State, id: Str, saved: SavedSequence) -> Summary {
  spec found = timeline.play(
    saved.sequence.start(),
    saved.sequence.steps,
    state.dictionary_for(saved.sequence),
  ).violations
  claim result.valid == found.is_empty() and result.first_violation == found.first()

  Verdict { valid, violations, .. } = judge(saved.sequence, state.dictionary_for(saved.sequence))
  Summary {
    id,
    title: saved.sequence.title,
    planner: saved.planner,
    valid,
    first_violation: violations.first(),
  }
}

fn check_one_start(planned: Sequence) {
  if planned.follows is none {
    _ = error.check_field("battery", planned.battery, "is needed")
    _ = error.check_field("memory", planned.memory, "is needed")
  } else {
    fail refusals.bad_input(Invalid { field: "follows", reason: "it can't be played yet" })
  }
}

fn check_initial_states(state: State, planned: Sequence) {
  for name, value in planned.states {
    field = "states.{name}"
    values = state.values_of(name)
      else fail refusals.bad_input(Invalid { field, reason: "no such state is declared" })
    if not values.has(value) {
      fail refusals.bad_input(Invalid { field, reason: "it must be one of {values.join(", ")}" })
    }
  }
}

// A verdict that's reached before the change that saves a sequence, so that other writers don't
// wait for it, along with the definitions that it rests on.
data EarlyVerdict { activities: Dictionary, verdict: Verdict }

fn judge_early(request: Request, planned: Sequence) -> EarlyVerdict {
  claim if succeeds {
    result.verdict.tells(
      timeline.play(planned.start(), planned.steps, result.activities).violations,
      0,
    )
  }

  database.read(request, state => {
    activities = state.dictionary_for(planned)
    EarlyVerdict { verdict: judge(planned, activities), activities }
  })
}

// Without this, a revision could come between the verdict and the save, and break the sequence
// with neither its planner nor the revision's report saying so.
fn EarlyVerdict.confirmed_view(self, state: State, id: Str, saved: SavedSequence) -> SequenceView {
  spec current = state.dictionary_for(saved.sequence)
  claim (current == @activities and result.verdict.value == @verdict)
    or result.verdict.value.tells(
      timeline.play(saved.sequence.start(), saved.sequence.steps, current).violations,
      0,
    )

  activities = state.dictionary_for(saved.sequence)
  view(
    id,
    saved,
    if activities == @activities { @verdict } else { judge(saved.sequence, activities) },
  )
}

fn create(caller: SignedIn<Text>, request: Request, planned: Sequence) -> Response {
  check_one_start(planned)
  early = judge_early(request, planned)
  database.write(request, caller, (state, tx) => {
    check_initial_states(state, planned)
    (id, planner) = (tx.new_id(), teams.member_name(tx.members, tx.user_id))
    saved = SavedSequence { owner: tx.user_id, planner, version: 1, sequence: planned }
    state.sequences.insert(id, saved)
    Created(early.confirmed_view(state, id, saved)).respond()
  })
}

fn update(caller: SignedIn<Text>, request: Request, id: Str, planned: Sequence) -> Response {
  check_one_start(planned)
  early = judge_early(request, planned)
  database.write(request, caller, (state, tx) => {
    earlier = access.own_sequence(state, tx.user_id, id)
    check_initial_states(state, planned)
    saved = SavedSequence { ..earlier, version: earlier.version + 1, sequence: planned }
    state.sequences.put(id, saved)
    http.json_of(200, early.confirmed_view(state, id, saved))
  })
}

fn delete(caller: SignedIn<Text>, request: Request, id: Str) -> Response {
  database.write(request, caller, (state, tx) => {
    _ = access.own_sequence(state, tx.user_id, id)
    state.sequences.remove(id)
    http.empty(204)
  })
}
