// The worst of every kind at once: the least memory, the longest names and the most connections.
import ./filling { Trial }

fn main() {
  _ = Trial {
    memory: 16,
    restarts: true,
    name_size: 64,
    agent_name_size: 255,
    stoppages_per_ship: 500,
    is_crowded: true,
  }.run()
}
