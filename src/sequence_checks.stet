// The checks on how a sequence starts, which refuse a save with 400.
import error
import ./activity { Invalid }
import ./chains
import ./refusals
import ./sequence { Sequence }
import ./state { Sequences, State }

pub fn check_one_start(planned: Sequence) {
  if planned.follows is none {
    _ = error.check_field("battery", planned.battery, "is needed")
    _ = error.check_field("memory", planned.memory, "is needed")
  } else if planned.battery is not none
      or planned.memory is not none
      or not planned.states.is_empty() {
    reason = "it can't be given with battery, memory or states"
    fail refusals.bad_input(Invalid { field: "follows", reason })
  }
}

pub fn check_link(state: State, id: Str, planned: Sequence) {
  claim every after: Sequences {
    if succeeds
        and chains.is_relinked(after, state.sequences, id, planned.follows)
        and chains.are_sound(state.sequences) {
      chains.are_sound(after)
    }
  } by {
    chains.saving_is_sound(state, after, id, planned.follows)
  }

  if chains.bad_link(state, id, planned) is some(bad) {
    fail refusals.bad_input(Invalid { field: "follows", reason: bad.reason })
  }
}

pub fn check_initial_states(state: State, planned: Sequence) {
  for name, value in planned.states {
    field = "states.{name}"
    values = state.values_of(name)
      else fail refusals.bad_input(Invalid { field, reason: "no such state is declared" })
    if not values.has(value) {
      fail refusals.bad_input(Invalid { field, reason: "it must be one of {values.join(", ")}" })
    }
  }
}
