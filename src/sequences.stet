// The routes for planners' sequences. A verdict is never stored, so it always goes by the
// definitions, and the sequences before it, as they are now.
import error
import format
import json { Json }
import server/http { Created, Reply, Request, Response, SignedIn }
import server/verbs { Verbs }
import ./access
import ./activity { Invalid }
import ./carry_over
import ./chains
import ./dictionary { Dictionary }
import ./handover { Handover }
import ./impact { Forecast }
import ./limits
import ./listing
import ./refusals
import ./replay { Replay }
import ./report { FollowerReport }
import ./sequence { Sequence }
import ./state { database, SavedSequence, Sequences, State }
import ./teams
import ./timeline
import ./timeline_view { Interval, TimelineView }
import ./turn
import ./violation { Violation }

pub fn add_routes(edit router: http.Router<Text>) {
  router.with(limits.playing, group => group.write("DELETE /sequences/:id", delete))

  router.with(http.Options { ..limits.playing, max_body: limits.max_sequence }, group => {
    group.read("GET /sequences", listing.list)
    group.read("GET /sequences/:id", show)
    group.read("GET /sequences/:id/timeline", show_timeline)
    group.write("POST /sequences", create)
    group.write("PUT /sequences/:id", update)
  })
}

const violations_per_page = 100

data Verdict is Json { valid: Bool, violation_count: Int, violations: List<Violation> }

// Whether the verdict says what these violations do, and lists them from `skip` on.
spec fn Verdict.tells(self, found: [Violation], skip: Int) -> Bool {
  @valid == found.is_empty()
    and @violation_count == found.size
    and @violations.size == min(max(found.size - skip, 0), 100)
    and every index, listed in @violations { listed == found[skip + index] }
}

fn judge(
  planned: Sequence,
  inherited: Handover?,
  activities: Dictionary,
  skip: Size = 0,
) -> Verdict {
  claim result.tells(handover.violations(planned, inherited, activities), skip)

  violations = handover.violations(planned, inherited, activities)
  Verdict {
    valid: violations.is_empty(),
    violation_count: violations.size,
    violations: violations[min(skip, violations.size)..].first_items(violations_per_page),
  }
}

data SequenceView is Json {
  id: Text,
  planner: Text,
  version: Int,
  verdict: format.Flat<Verdict>,
  sequence: Sequence? = none,      // A reply to a save doesn't repeat it.
  report: FollowerReport? = none,  // Only the reply to a change has one.
}

fn view(id: Str, saved: SavedSequence, verdict: Verdict) -> SequenceView {
  SequenceView { id, planner: saved.planner, version: saved.version, verdict: format.Flat(verdict) }
}

data Skip is http.Query { skip_violations: Size = 0 }

fn show(_: SignedIn<Text>, request: Request, id: Str, skip: Skip) -> SequenceView {
  database.read(
    request,
    state => full_view(state, id, error.found(state.sequences.get(id)), skip.skip_violations),
  )
}

fn full_view(state: State, id: Str, saved: SavedSequence, skip: Size) -> SequenceView {
  claim result.verdict.value.tells(
    handover.violations(
      saved.sequence,
      replay.inherited_by(state, saved.sequence),
      state.dictionary_for(saved.sequence),
    ),
    skip,
  )

  inherited = replay.inherited_by(state, saved.sequence)
  verdict = judge(saved.sequence, inherited, state.dictionary_for(saved.sequence), skip)
  SequenceView { ..view(id, saved, verdict), sequence: saved.sequence }
}

data Sampling is http.Query { interval: Interval? = none }

fn show_timeline(_: SignedIn<Text>, request: Request, id: Str, sampling: Sampling) -> Response {
  body = database.read(request, state => {
    planned = error.found(state.sequences.get(id)).sequence
    json.encode(timeline_of(state, planned, sampling.interval))  // It may be large.
  })

  http.json(200, body)
}

fn timeline_of(state: State, planned: Sequence, interval: Interval?) -> TimelineView {
  spec inherited = replay.inherited_by(state, planned)
  claim fails == (inherited is some(:failure(_)))
  claim if succeeds {
    result.valid
      == handover.violations(planned, inherited, state.dictionary_for(planned)).is_empty()
  }

  match handover.opening(planned, replay.inherited_by(state, planned)) {
    :failure(only) =>
      fail refusals.with_reason(error.conflict(code: "earlier_invalid"), only.message)
    :start(start) => {
      played = timeline.play(start.value, planned.steps, state.dictionary_for(planned))
      timeline_view.of(played, start.memory, interval)
    }
  }
}

fn check_one_start(planned: Sequence) {
  if planned.follows is none {
    _ = error.check_field("battery", planned.battery, "is needed")
    _ = error.check_field("memory", planned.memory, "is needed")
  } else if planned.battery is not none
      or planned.memory is not none
      or not planned.states.is_empty() {
    reason = "it can't be given with battery, memory or states"
    fail refusals.bad_input(Invalid { field: "follows", reason })
  }
}

fn check_link(state: State, id: Str, planned: Sequence) {
  claim every after: Sequences {
    if succeeds
        and chains.is_relinked(after, state.sequences, id, planned.follows)
        and chains.are_sound(state.sequences) {
      chains.are_sound(after)
    }
  } by {
    chains.saving_is_sound(state, after, id, planned.follows)
  }

  if chains.bad_link(state, id, planned) is some(bad) {
    fail refusals.bad_input(Invalid { field: "follows", reason: bad.reason })
  }
}

fn check_unfollowed(state: State, id: Str) {
  claim every after: Sequences {
    if succeeds
        and chains.is_removal(after, state.sequences, id)
        and chains.are_sound(state.sequences) {
      chains.are_sound(after)
    }
  } by {
    chains.removing_is_sound(state, after, id)
  }

  if chains.followers(state, id).first() is some(follower) {
    reason = "The sequence {follower} follows it."
    fail refusals.with_reason(error.conflict(code: "followed"), reason)
  }
}

fn check_initial_states(state: State, planned: Sequence) {
  for name, value in planned.states {
    field = "states.{name}"
    values = state.values_of(name)
      else fail refusals.bad_input(Invalid { field, reason: "no such state is declared" })
    if not values.has(value) {
      fail refusals.bad_input(Invalid { field, reason: "it must be one of {values.join(", ")}" })
    }
  }
}

// A verdict that's reached before the change that saves a sequence, so that other writers don't
// wait for it, along with all that it rests on. `earlier` has the sequences that this one follows.
data EarlyVerdict {
  earlier: Replay,
  inherited: Handover?,
  activities: Dictionary,
  verdict: Verdict,
}

spec fn is_right(early: EarlyVerdict?, planned: Sequence) -> Bool {
  if early is some(it) {
    it.verdict.tells(handover.violations(planned, it.inherited, it.activities), 0)
  }
}

// The change calls this too. Otherwise a revision, or a change further up the chain, could come
// between the verdict and the save, and break the sequence with neither reply saying so.
fn judge_again(state: State, planned: Sequence, last: EarlyVerdict?) -> EarlyVerdict {
  claim (last is some(was) and not was.earlier.is_safe_in(state, :nothing))
    or result.earlier.is_true_of(state, :nothing)
  claim result.earlier.hands_on(planned.follows, result.inherited)
  claim result.activities == state.dictionary_for(planned)
  claim if is_right(last, planned) { is_right(result, planned) }

  earlier = (last?.earlier else Replay()).up_to(state, planned)
  (inherited, activities) = (earlier.handed_on_by(planned.follows), state.dictionary_for(planned))
  if last is some(was) and was.inherited == inherited and was.activities == activities {
    return EarlyVerdict { ..was, earlier }
  }

  EarlyVerdict { earlier, inherited, activities, verdict: judge(planned, inherited, activities) }
}

fn judge_early(
  request: Request,
  planned: Sequence,
  take early: EarlyVerdict? = none,
) -> EarlyVerdict? {
  claim if succeeds and is_right(old early, planned) { is_right(result, planned) }

  // A chain takes longer, so a second pass catches up with what was saved during the first.
  for _ in 0..if planned.follows is none { 1 } else { 2 } {
    invariant if is_right(old early, planned) { is_right(early, planned) }

    early = database.read(request, state => {
      // Refusing is left to the change, which knows if this repeats a request that succeeded.
      if planned.follows is some(id) and not state.sequences.has(id) { return none }
      some(judge_again(state, planned, early))
    })
  }

  early
}

fn create(caller: SignedIn<Text>, request: Request, planned: Sequence) -> Response {
  limits.check_as_read(planned, limits.max_sequence)
  check_one_start(planned)
  early = judge_early(request, planned)
  database.write(request, caller, (state, tx) => {
    check_initial_states(state, planned)
    (id, planner) = (tx.new_id(), teams.member_name(tx.members, tx.user_id))
    check_link(state, id, planned)
    saved = SavedSequence { owner: tx.user_id, planner, version: 1, sequence: planned }
    state.sequences.insert(id, saved)
    Created(view(id, saved, judge_again(state, planned, early).verdict)).respond()
  })
}

// A sequence that no other follows can't outdate much of anyone's forecast, so it doesn't wait for
// the turn.
fn update(caller: SignedIn<Text>, request: Request, id: Str, planned: Sequence) -> Response {
  limits.check_as_read(planned, limits.max_sequence)
  check_one_start(planned)
  early = judge_early(request, planned)
  if database.read(request, state => chains.followers(state, id).is_empty()) {
    return save_update(caller, request, id, planned, Forecast(), early)
  }

  turn.save_with_forecast(
    request,
    propose: state => {
      _ = check_update(state, caller.id, id, planned)
      :sequence(id, planned)
    },
    redo_other_work: () => judge_early(request, planned, early),
    save: (forecast, judged) => save_update(caller, request, id, planned, forecast, judged),
  )
}

// Returns the row that it would replace, or fails if this member can't save it.
fn check_update(state: State, member: Str, id: Str, planned: Sequence) -> SavedSequence {
  earlier = access.own_sequence(state, member, id)
  check_initial_states(state, planned)
  check_link(state, id, planned)
  earlier
}

fn save_update(
  caller: SignedIn<Text>,
  request: Request,
  id: Str,
  planned: Sequence,
  forecast: Forecast,
  early: EarlyVerdict?,
) -> Response {
  database.write(request, caller, (state, tx) => {
    earlier = check_update(state, tx.user_id, id, planned)
    effects = FollowerReport(forecast.findings(state, :sequence(id, planned)))
    verdict = judge_again(state, planned, early).verdict
    saved = SavedSequence { ..earlier, version: earlier.version + 1, sequence: planned }
    state.sequences.put(id, saved)
    http.json_of(200, SequenceView { ..view(id, saved, verdict), report: effects })
  })
}

data Removal is http.Query { carry_over: Bool = false }

// A carry-over takes the steps in turn.stet. It plays just one chain, which stands still once it
// has the turn, so it only has to catch up once.
fn delete(caller: SignedIn<Text>, request: Request, id: Str, removal: Removal) -> Response {
  if removal.carry_over and play_ending(caller, request, id, Replay()) is some(early) {
    return turn.hold(() => {
      remove(caller, request, id, removal, play_ending(caller, request, id, early) else early)
    })
  }

  remove(caller, request, id, removal, Replay())
}

// Returns the replay of the chain up to this sequence's end, or none if there's nothing for the
// caller to carry over.
fn play_ending(caller: SignedIn<Text>, request: Request, id: Str, last: Replay) -> Replay? {
  database.read(request, state => {
    _ = access.own_sequence(state, caller.id, id) catch _ { return none }  // The change refuses it.
    if chains.followers(state, id).is_empty() { return none }
    some(last.updated(state, :nothing, [id], are_followed: true))
  })
}

fn remove(
  caller: SignedIn<Text>,
  request: Request,
  id: Str,
  removal: Removal,
  early: Replay,
) -> Response {
  database.write(request, caller, (state, tx) => {
    _ = access.own_sequence(state, tx.user_id, id)
    if removal.carry_over { carry_over.to_followers(edit state, tx.user_id, id, early) }
    check_unfollowed(state, id)
    state.sequences.remove(id)
    http.empty(204)
  })
}
