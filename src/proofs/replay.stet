// Lemmas for the claims in replay.stet.
part of replay

proof fn is_outcome_by(
  found: Outcome,
  id: Str,
  planned: Sequence,
  state: State,
  proposal: Proposal,
  consulted: Map<Text, Int>,
  activities: Dictionary,
) {
  require dictionary.is_for(activities, planned, name => proposal.activity_in(state, name))
  require rests_on(activities, planned, consulted)
  require is_play(found, id, planned, activities)
  claim is_outcome(found, id, planned, state, proposal, consulted)
}

proof fn outcomes_stay(
  earlier: State,
  later: State,
  proposal: Proposal,
  consulted: Map<Text, Int>,
  more: Map<Text, Int>,
) {
  require every name, _ in consulted {
    more.has(name) and identical(later.activities.row(name), earlier.activities.row(name))
  }

  claim every found: Outcome, id: Text, planned: Sequence {
    if is_outcome(found, id, planned, earlier, proposal, consulted) {
      is_outcome(found, id, planned, later, proposal, more)
    }
  } by {
    prove every name, _ in consulted { identical(later.activity(name), earlier.activity(name)) }
    prove every activities: Dictionary {
      if dictionary.is_for(activities, planned, name => proposal.activity_in(earlier, name))
          and rests_on(activities, planned, consulted)
          and is_play(found, id, planned, activities) {
        is_outcome(found, id, planned, later, proposal, more)
      }
    } by {
      is_outcome_by(found, id, planned, later, proposal, more, activities)
    }
  }
}
