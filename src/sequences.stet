// The routes for planners' sequences.
import error
import json
import server/http { Created, Reply, Request, Response, SignedIn }
import server/verbs { Verbs }
import ./access
import ./activity { Invalid }
import ./carry_over
import ./chains
import ./early_verdict { EarlyVerdict, judge_again, judge_early }
import ./impact { Forecast }
import ./limits
import ./listing
import ./refusals
import ./replay { Replay }
import ./report { FollowerReport }
import ./sequence { Sequence }
import ./sequence_view { SequenceView }
import ./state { database, SavedSequence, Sequences, State }
import ./teams
import ./timeline_view { Interval }
import ./turn

pub fn add_routes(edit router: http.Router<Text>) {
  router.with(limits.playing, group => group.write("DELETE /sequences/:id", delete))

  router.with(http.Options { ..limits.playing, max_body: limits.max_sequence }, group => {
    group.read("GET /sequences", listing.list)
    group.read("GET /sequences/:id", show)
    group.read("GET /sequences/:id/timeline", show_timeline)
    group.write("POST /sequences", create)
    group.write("PUT /sequences/:id", update)
  })
}

data Skip is http.Query { skip_violations: Size = 0 }

fn show(_: SignedIn<Text>, request: Request, id: Str, skip: Skip) -> SequenceView {
  database.read(request, state => {
    sequence_view.in_full(state, id, error.found(state.sequences.get(id)), skip.skip_violations)
  })
}

data Sampling is http.Query { interval: Interval? = none }

fn show_timeline(_: SignedIn<Text>, request: Request, id: Str, sampling: Sampling) -> Response {
  body = database.read(request, state => {
    planned = error.found(state.sequences.get(id)).sequence
    json.encode(timeline_view.of_sequence(state, planned, sampling.interval))  // It may be large.
  })

  http.json(200, body)
}

fn check_one_start(planned: Sequence) {
  if planned.follows is none {
    _ = error.check_field("battery", planned.battery, "is needed")
    _ = error.check_field("memory", planned.memory, "is needed")
  } else if planned.battery is not none
      or planned.memory is not none
      or not planned.states.is_empty() {
    reason = "it can't be given with battery, memory or states"
    fail refusals.bad_input(Invalid { field: "follows", reason })
  }
}

fn check_link(state: State, id: Str, planned: Sequence) {
  claim every after: Sequences {
    if succeeds
        and chains.is_relinked(after, state.sequences, id, planned.follows)
        and chains.are_sound(state.sequences) {
      chains.are_sound(after)
    }
  } by {
    chains.saving_is_sound(state, after, id, planned.follows)
  }

  if chains.bad_link(state, id, planned) is some(bad) {
    fail refusals.bad_input(Invalid { field: "follows", reason: bad.reason })
  }
}

fn check_unfollowed(state: State, id: Str) {
  claim every after: Sequences {
    if succeeds
        and chains.is_removal(after, state.sequences, id)
        and chains.are_sound(state.sequences) {
      chains.are_sound(after)
    }
  } by {
    chains.removing_is_sound(state, after, id)
  }

  if chains.followers(state, id).first() is some(follower) {
    reason = "The sequence {follower} follows it."
    fail refusals.with_reason(error.conflict(code: "followed"), reason)
  }
}

fn check_initial_states(state: State, planned: Sequence) {
  for name, value in planned.states {
    field = "states.{name}"
    values = state.values_of(name)
      else fail refusals.bad_input(Invalid { field, reason: "no such state is declared" })
    if not values.has(value) {
      fail refusals.bad_input(Invalid { field, reason: "it must be one of {values.join(", ")}" })
    }
  }
}

fn create(caller: SignedIn<Text>, request: Request, planned: Sequence) -> Response {
  limits.check_as_read(planned, limits.max_sequence)
  check_one_start(planned)
  early = judge_early(request, planned)
  database.write(request, caller, (state, tx) => {
    check_initial_states(state, planned)
    (id, planner) = (tx.new_id(), teams.member_name(tx.members, tx.user_id))
    check_link(state, id, planned)
    saved = SavedSequence { owner: tx.user_id, planner, version: 1, sequence: planned }
    state.sequences.insert(id, saved)
    Created(sequence_view.of(id, saved, judge_again(state, planned, early).verdict)).respond()
  })
}

// A sequence that no other follows can't outdate much of anyone's forecast, so it doesn't wait for
// the turn.
fn update(caller: SignedIn<Text>, request: Request, id: Str, planned: Sequence) -> Response {
  limits.check_as_read(planned, limits.max_sequence)
  check_one_start(planned)
  early = judge_early(request, planned)
  if database.read(request, state => chains.followers(state, id).is_empty()) {
    return save_update(caller, request, id, planned, Forecast(), early)
  }

  turn.save_with_forecast(
    request,
    propose: state => {
      _ = check_update(state, caller.id, id, planned)
      :sequence(id, planned)
    },
    redo_other_work: () => judge_early(request, planned, early),
    save: (forecast, judged) => save_update(caller, request, id, planned, forecast, judged),
  )
}

// Returns the row that it would replace, or fails if this member can't save it.
fn check_update(state: State, member: Str, id: Str, planned: Sequence) -> SavedSequence {
  earlier = access.own_sequence(state, member, id)
  check_initial_states(state, planned)
  check_link(state, id, planned)
  earlier
}

fn save_update(
  caller: SignedIn<Text>,
  request: Request,
  id: Str,
  planned: Sequence,
  forecast: Forecast,
  early: EarlyVerdict?,
) -> Response {
  database.write(request, caller, (state, tx) => {
    earlier = check_update(state, tx.user_id, id, planned)
    effects = FollowerReport(forecast.findings(state, :sequence(id, planned)))
    verdict = judge_again(state, planned, early).verdict
    saved = SavedSequence { ..earlier, version: earlier.version + 1, sequence: planned }
    state.sequences.put(id, saved)
    http.json_of(200, SequenceView { ..sequence_view.of(id, saved, verdict), report: effects })
  })
}

data Removal is http.Query { carry_over: Bool = false }

// A carry-over takes the steps in turn.stet. It plays just one chain, which stands still once it
// has the turn, so it only has to catch up once.
fn delete(caller: SignedIn<Text>, request: Request, id: Str, removal: Removal) -> Response {
  if removal.carry_over and play_ending(caller, request, id, Replay()) is some(early) {
    return turn.hold(() => {
      remove(caller, request, id, removal, play_ending(caller, request, id, early) else early)
    })
  }

  remove(caller, request, id, removal, Replay())
}

// Returns the replay of the chain up to this sequence's end, or none if there's nothing for the
// caller to carry over.
fn play_ending(caller: SignedIn<Text>, request: Request, id: Str, last: Replay) -> Replay? {
  database.read(request, state => {
    _ = access.own_sequence(state, caller.id, id) catch _ { return none }  // The change refuses it.
    if chains.followers(state, id).is_empty() { return none }
    some(last.updated(state, :nothing, [id], are_followed: true))
  })
}

fn remove(
  caller: SignedIn<Text>,
  request: Request,
  id: Str,
  removal: Removal,
  early: Replay,
) -> Response {
  database.write(request, caller, (state, tx) => {
    _ = access.own_sequence(state, tx.user_id, id)
    if removal.carry_over { carry_over.to_followers(edit state, tx.user_id, id, early) }
    check_unfollowed(state, id)
    state.sequences.remove(id)
    http.empty(204)
  })
}
