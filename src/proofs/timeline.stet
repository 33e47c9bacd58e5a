// Lemmas for the claims in timeline.stet.
part of timeline

proof fn stays_listed(run: Occurrence, some_of: [Violation], all: [Violation], scene: Scene) {
  require has_all_listed(run, some_of, scene), every found in some_of { all.has(found) }
  claim has_all_listed(run, all, scene)
}

spec fn is_harmless_before(run: Occurrence, until: Second, scene: Scene) -> Bool {
  every second in 0..until {
    not has_problem(run, :battery_low, none, second, scene)
      and not has_problem(run, :memory_full, none, second, scene)
  }
}

proof fn harmless_until_listed(
  run: Occurrence,
  violations: [Violation],
  until: Second,
  scene: Scene,
) {
  require has_all_listed(run, violations, scene),
    every found in violations { until <= found.second }
  claim is_harmless_before(run, until, scene)
}

spec fn finds_its_needs(run: Occurrence, states: Map<Text, History>) -> Bool {
  every state, needed in run.requires {
    every second in run.start..run.end { has_value(states, state, needed, second) }
  }
}

proof fn needs_are_met_unless_listed(run: Occurrence, violations: [Violation], scene: Scene) {
  require has_all_listed(run, violations, scene), violations.is_empty()
  claim finds_its_needs(run, scene.states)

  prove every state: Text, second: Second {
    not has_problem(run, :state_not_held, state, second, scene)
  }
}
