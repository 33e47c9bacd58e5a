// Saves a new sequence, or a change to one.
import server/http { Created, Reply, Request, Response, SignedIn }
import ./access
import ./chains
import ./early_verdict { EarlyVerdict, judge_again, judge_early }
import ./impact { Forecast }
import ./limits
import ./report { FollowerReport }
import ./sequence { Sequence }
import ./sequence_checks { check_initial_states, check_link, check_one_start }
import ./sequence_view { SequenceView }
import ./state { database, SavedSequence, State }
import ./teams
import ./turn

pub fn create(caller: SignedIn<Text>, request: Request, planned: Sequence) -> Response {
  limits.check_as_read(planned, limits.max_sequence)
  check_one_start(planned)
  early = judge_early(request, planned)
  database.write(request, caller, (state, tx) => {
    check_initial_states(state, planned)
    (id, planner) = (tx.new_id(), teams.member_name(tx.members, tx.user_id))
    check_link(state, id, planned)
    saved = SavedSequence { owner: tx.user_id, planner, version: 1, sequence: planned }
    state.sequences.insert(id, saved)
    Created(sequence_view.of(id, saved, judge_again(state, planned, early).verdict)).respond()
  })
}

// A sequence that no other follows can't outdate much of anyone's forecast, so it doesn't wait for
// the turn.
pub fn update(caller: SignedIn<Text>, request: Request, id: Str, planned: Sequence) -> Response {
  limits.check_as_read(planned, limits.max_sequence)
  check_one_start(planned)
  early = judge_early(request, planned)
  if database.read(request, state => chains.followers(state, id).is_empty()) {
    return save_update(caller, request, id, planned, Forecast(), early)
  }

  turn.save_with_forecast(
    request,
    propose: state => {
      _ = check_update(state, caller.id, id, planned)
      :sequence(id, planned)
    },
    redo_other_work: () => judge_early(request, planned, early),
    save: (forecast, judged) => save_update(caller, request, id, planned, forecast, judged),
  )
}

// Returns the row that it would replace, or fails if this member can't save it.
fn check_update(state: State, member: Str, id: Str, planned: Sequence) -> SavedSequence {
  earlier = access.own_sequence(state, member, id)
  check_initial_states(state, planned)
  check_link(state, id, planned)
  earlier
}

fn save_update(
  caller: SignedIn<Text>,
  request: Request,
  id: Str,
  planned: Sequence,
  forecast: Forecast,
  early: EarlyVerdict?,
) -> Response {
  database.write(request, caller, (state, tx) => {
    earlier = check_update(state, tx.user_id, id, planned)
    effects = FollowerReport(forecast.findings(state, :sequence(id, planned)))
    verdict = judge_again(state, planned, early).verdict
    saved = SavedSequence { ..earlier, version: earlier.version + 1, sequence: planned }
    state.sequences.put(id, saved)
    http.json_of(200, SequenceView { ..sequence_view.of(id, saved, verdict), report: effects })
  })
}
