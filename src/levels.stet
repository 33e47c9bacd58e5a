// The level of a reserve, second by second, as activities draw on it. The battery is one reserve,
// and the free memory is another.
part proofs/levels

import ./expansion { Amount }
import ./sequence { Level, Second }

// Takes `units` in all, evenly from `start` to `end`. If they're negative, it gives them.
pub data Load { start: Second, end: Second, units: Amount } where start < end

// Returns what the load has taken before this second. It's the running total that's rounded, so
// the errors can't build up, and it's rounded up, so use is counted early and charge late.
pub fn Load.taken_before(self, second: Int) -> Amount {
  claim if second <= @start { result == 0 }
  claim if second >= @end { result == @units }
  claim if @start <= second <= @end {
    0 <= result * (@end - @start) - @units * (second - @start) < @end - @start
  }

  (@units * (second.clamp(@start, @end) - @start)).ceil_div(@end - @start)
}

// What the load takes during this second.
pub spec fn share(load: Load, second: Second) -> Int {
  load.taken_before(second + 1) - load.taken_before(second)
}

// Returns what all of the loads take during each second.
fn demands(loads: [Load], end: Second) -> List<Int> {
  require loads.all(load => load.end <= end)
  claim result.size == end
  claim every second in 0..end { result[second] == loads.sum(load => share(load, second)) }

  var demand = List.filled(end, 0)
  for load in loads { add_shares(edit demand, load) }

  demand
}

fn add_shares(edit demand: List<Int>, load: Load) {
  require load.end <= demand.size <= sequence.horizon
  claim demand.size == (old demand).size
  claim every second in 0..demand.size {
    demand[second] == (old demand)[second] + share(load, second)
  }

  if load.units == 0 { return }

  // This avoids a division for each second. `ahead` is how far the running total has been rounded
  // up, and both it and `fraction` are in parts of a unit, of which `duration` make a whole.
  duration = load.end - load.start
  (whole, fraction) = (load.units.floor_div(duration), load.units.floor_mod(duration))
  var ahead = 0
  for now in load.start..load.end {
    invariant ahead == load.taken_before(now) * duration - load.units * (now - load.start)

    extra = if fraction > ahead { 1 } else { 0 }
    prove share(load, now) == whole + extra  // just as dividing would give
    demand[now] += whole + extra
    ahead += extra * duration - fraction
  }
}

// Whether `levels` has the reserve's level at the start of each second. What a full reserve is
// given is lost. There's no floor, so a level below zero shows how much is lacking.
pub spec fn are_levels(levels: [Int], loads: [Load], initial: Int, capacity: Int) -> Bool {
  1 <= levels.size <= sequence.horizon + 1
    and levels[0] == initial
    and every second in 0..levels.size - 1 {
      levels[second + 1] == min(capacity, levels[second] - loads.sum(load => share(load, second)))
    }
}

// Returns the level at each second from 0 through `end`.
pub fn simulate_reserve(loads: [Load], initial: Level, capacity: Level, end: Second) -> List<Int> {
  require loads.all(load => load.end <= end)
  claim result.size == end + 1 and are_levels(result, loads, initial, capacity)

  var levels = List.filled(end + 1, Int(initial)), level = Int(initial)
  for second, demand in demands(loads, end) {
    invariant levels.size == end + 1 and level == levels[second]

    level = min(capacity, level - demand)
    levels[second + 1] = level
  }

  levels
}

pub spec fn overdraws(load: Load, levels: [Int], minimum: Int, second: Second) -> Bool {
  share(load, second) > 0 and second + 1 < levels.size and levels[second + 1] < minimum
}

// Returns the first second during which the load takes something, and that ends below the minimum.
pub fn Load.first_overdraw(self, levels: [Int], minimum: Int) -> Second? {
  require @end < levels.size
  claim if result is some(second) { overdraws(self, levels, minimum, second) }
  claim every second in 0..(result else sequence.horizon) {
    not overdraws(self, levels, minimum, second)
  }

  if @units <= 0 { return none }

  for second in @start..@end {
    if levels[second + 1] < minimum and @taken_before(second + 1) > @taken_before(second) {
      return second
    }
  }

  none
}

// A load's shares of all the seconds come to exactly its units.
pub proof fn no_unit_is_lost(load: Load) {
  claim range_list(0, sequence.horizon).sum(second => share(load, second)) == load.units

  shares_add_up(load, sequence.horizon)
}
