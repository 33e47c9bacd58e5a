// A sequence as it's sent to a client.
import format
import json { Json }
import ./handover
import ./replay
import ./report { FollowerReport }
import ./sequence { Sequence }
import ./state { SavedSequence, State }
import ./verdicts { Verdict }

pub data SequenceView is Json {
  id: Text,
  planner: Text,
  version: Int,
  verdict: format.Flat<Verdict>,
  sequence: Sequence? = none,      // A reply to a save doesn't repeat it.
  report: FollowerReport? = none,  // Only the reply to a change has one.
}

pub fn of(id: Str, saved: SavedSequence, verdict: Verdict) -> SequenceView {
  SequenceView { id, planner: saved.planner, version: saved.version, verdict: format.Flat(verdict) }
}

pub fn in_full(state: State, id: Str, saved: SavedSequence, skip: Size) -> SequenceView {
  claim result.verdict.value.tells(
    handover.violations(
      saved.sequence,
      replay.inherited_by(state, saved.sequence),
      state.dictionary_for(saved.sequence),
    ),
    skip,
  )

  inherited = replay.inherited_by(state, saved.sequence)
  verdict = verdicts.judge(saved.sequence, inherited, state.dictionary_for(saved.sequence), skip)
  SequenceView { ..of(id, saved, verdict), sequence: saved.sequence }
}
