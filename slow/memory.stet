// Previews and revises an activity over 4,500 sols that each hand on 1,000 states, in 1 GB.
import /test/support/crowding
import /test/support/driver { afresh }

fn main() {
  afresh("memory", "1G", api => crowding.unchanged_states(api, chains: 150))
}
