fn loads_of(loads: [(Second, Second, Amount)]) -> List<Load> {
  loads.map(((start, end, units)) => Load { start, end, units })
}

test "a load is spread evenly in whole units, with use counted early and charge late" {
  expect simulate_reserve(loads_of([(1, 5, 10)]), 20, 30, 6) == [20, 20, 17, 15, 12, 10, 10]
  expect simulate_reserve(loads_of([(1, 5, -10)]), 20, 30, 6) == [20, 20, 22, 25, 27, 30, 30]
}

test "loads that overlap add together" {
  loads = loads_of([(0, 3, 6), (1, 4, 9), (2, 3, -1)])
  expect simulate_reserve(loads, 10, 10, 4) == [10, 8, 3, -1, -4]
}

test "what a full reserve is given can't be used later" {
  expect simulate_reserve(loads_of([(0, 2, -100), (2, 3, 11)]), 9, 10, 3) == [9, 10, 10, -1]
}

// At an exactly even pace, these would end at 9.5 and 9.25. NOTES.md has this as a rule.
test "rounding can favor a reserve that's full while a load is under way" {
  expect simulate_reserve(loads_of([(0, 4, 1), (1, 2, -9)]), 10, 10, 4) == [10, 9, 10, 10, 10]
  expect simulate_reserve(loads_of([(0, 4, -1), (3, 4, 1)]), 10, 10, 4) == [10, 10, 10, 10, 10]
}

test "a load is blamed only while it takes from a reserve that's too low" {
  loads = loads_of([(0, 1, 5), (1, 4, 3), (3, 5, 2), (3, 5, 0), (4, 5, -1)])
  levels = simulate_reserve(loads, 10, 10, 5)
  expect loads.map(load => load.first_overdraw(levels, 4) else -1) == [-1, 2, 3, -1, -1]
}

test "the largest load over the longest time is exact" {
  levels = simulate_reserve(
    loads_of([(0, sequence.horizon, sequence.max_units - 1)]),
    0,
    0,
    sequence.horizon,
  )
  expect levels.last() == 1 - sequence.max_units
}
