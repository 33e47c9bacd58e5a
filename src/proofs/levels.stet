// Lemmas for the claims in levels.stet, and for those on levels in timeline.stet.
part of levels

proof fn shares_add_up(load: Load, end: Second) {
  claim range_list(0, end).sum(second => share(load, second)) == load.taken_before(end)

  if end > 0 { shares_add_up(load, end - 1) }
}

// A reserve can't go below its minimum before the first second at which some load is blamed for it.
pub proof fn no_overdraw_is_late(
  levels: [Int],
  loads: [Load],
  initial: Int,
  capacity: Int,
  minimum: Int,
  until: Second,
) {
  require are_levels(levels, loads, initial, capacity) and minimum <= initial <= capacity
  require every load in loads {
    every second in 0..until { not overdraws(load, levels, minimum, second) }
  }

  claim every second, level in levels {
    if second <= until { level >= minimum }
  }

  if until > 0 {
    no_overdraw_is_late(levels, loads, initial, capacity, minimum, until - 1)
  }
}
