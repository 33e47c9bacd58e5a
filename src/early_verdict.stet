// Judges a sequence before the change that saves it, so that other writers don't wait for that.
import server/http { Request }
import ./dictionary { Dictionary }
import ./handover { Handover }
import ./replay { Replay }
import ./sequence { Sequence }
import ./state { database, State }
import ./verdicts { Verdict }

// A verdict, along with all that it rests on. `earlier` has the sequences that this one follows.
pub data EarlyVerdict {
  earlier: Replay,
  inherited: Handover?,
  activities: Dictionary,
  verdict: Verdict,
}

spec fn is_right(early: EarlyVerdict?, planned: Sequence) -> Bool {
  if early is some(it) {
    it.verdict.tells(handover.violations(planned, it.inherited, it.activities), 0)
  }
}

// The change calls this too. Otherwise a revision, or a change further up the chain, could come
// between the verdict and the save, and break the sequence with neither reply saying so.
pub fn judge_again(state: State, planned: Sequence, last: EarlyVerdict?) -> EarlyVerdict {
  claim (last is some(was) and not was.earlier.is_safe_in(state, :nothing))
    or result.earlier.is_true_of(state, :nothing)
  claim replay.hands_on(result.earlier.outcomes, planned.follows, result.inherited)
  claim result.activities == state.dictionary_for(planned)
  claim if is_right(last, planned) { is_right(result, planned) }

  earlier = (last?.earlier else Replay()).up_to(state, planned)
  inherited = replay.handed_on_by(earlier.outcomes, planned.follows)
  activities = state.dictionary_for(planned)
  if last is some(was) and was.inherited == inherited and was.activities == activities {
    return EarlyVerdict { ..was, earlier }
  }

  verdict = verdicts.judge(planned, inherited, activities)
  EarlyVerdict { earlier, inherited, activities, verdict }
}

pub fn judge_early(
  request: Request,
  planned: Sequence,
  take early: EarlyVerdict? = none,
) -> EarlyVerdict? {
  claim if succeeds and is_right(old early, planned) { is_right(result, planned) }

  // A chain takes longer, so a second pass catches up with what was saved during the first.
  for _ in 0..if planned.follows is none { 1 } else { 2 } {
    invariant if is_right(old early, planned) { is_right(early, planned) }

    early = database.read(request, state => {
      // Refusing is left to the change, which knows if this repeats a request that succeeded.
      if planned.follows is some(id) and not state.sequences.has(id) { return none }
      some(judge_again(state, planned, early))
    })
  }

  early
}
