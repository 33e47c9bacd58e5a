// The values that one state takes through a sequence.

// The state is given this value at this second, by the sequence's start or an activity's end.
pub data Setting { second: Int, value: Text }

// A state has a value if it's been set, and all of the latest settings so far give it that value.
// So it has none after two that disagree at the same second, whichever is listed first.
pub spec fn holds(settings: [Setting], value: Str, second: Int) -> Bool {
  any latest in settings {
    latest.second <= second and every other in settings {
      if latest.second <= other.second <= second { other.value == value }
    }
  }
}

// `run_ends[i]` is the position of the first setting after i that has another value, or the number
// of settings if none has. It lets a query skip any number of settings that change nothing.
pub type History { pub readonly settings: List<Setting>, run_ends: List<Size> }
  claim every i in 0..@settings.size {
    every j in i..@settings.size { @settings[i].second <= @settings[j].second }
  }
  claim are_run_ends(@settings, @run_ends, 0)

spec fn are_run_ends(settings: [Setting], ends: [Size], from: Int) -> Bool {
  ends.size == settings.size and every i in max(from, 0)..settings.size {
    i < ends[i] <= settings.size
      and (every j in i..ends[i] { settings[j].value == settings[i].value })
      and (ends[i] == settings.size or settings[ends[i]].value != settings[i].value)
  }
}

pub fn History.new(unsorted: [Setting]) -> History {
  claim every value: Text, second: Int {
    holds(result.settings, value, second) == holds(unsorted, value, second)
  }

  settings = unsorted.sorted_by(setting => setting.second)
  var run_ends: List<Size> = List.filled(settings.size, settings.size)
  for i in reverse 0..settings.size {
    invariant are_run_ends(settings, run_ends, i)

    continues = i + 1 < settings.size and settings[i + 1].value == settings[i].value
    run_ends[i] = if continues { run_ends[i + 1] } else { i + 1 }
  }

  History { settings, run_ends }
}

// Returns the position of the first of the latest settings at or before this second.
fn History.latest(self, second: Int) -> Size? {
  claim if result is none {
    every setting in @settings { setting.second > second }
  }

  claim if result is some(first) {
    first < @settings.size
      and @settings[first].second <= second
      and (every i in 0..first { @settings[i].second < @settings[first].second })
      and every i in first..@settings.size {
        @settings[i].second == @settings[first].second or @settings[i].second > second
      }
  }

  count = @settings.partition_point(setting => setting.second <= second)
  if count == 0 { return none }

  when = @settings[count - 1].second
  @settings.partition_point(setting => setting.second < when)
}

// Returns the first second from `start` up to `end` at which the state doesn't have this value.
pub fn History.first_unmet(self, value: Str, start: Int, end: Int) -> Int? {
  require start < end
  claim every second in start..(result else end) { holds(@settings, value, second) }
  claim if result is some(second) {
    start <= second < end and not holds(@settings, value, second)
  }

  first = @latest(start) else return start
  if @settings[first].value != value { return start }

  change = try @settings.get(@run_ends[first])
  if change.second < end { max(change.second, start) } else { none }
}

// Returns none if the state hasn't been set yet, or its latest settings disagree.
pub fn History.value_at(self, second: Int) -> Text? {
  claim if result is some(value) { holds(@settings, value, second) }
  claim if result is none {
    every value: Text { not holds(@settings, value, second) }
  }

  first = try @latest(second)
  if @settings.get(@run_ends[first]) is some(change) and change.second <= second { return none }
  @settings[first].value
}
