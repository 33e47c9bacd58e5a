// Runs the built server short of memory. slow/memory.stet does so at a larger size.
import ./support/crowding
import ./support/driver { afresh }

fn main() {
  afresh("unchanged", "128M", api => crowding.unchanged_states(api, chains: 15))
}
