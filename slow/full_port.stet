// test/full_port.stet at other limits, and with the memory filled in other ways. README.md says how
// to run it.
import random
import ../test/filling { Trial }

fn main() {
  for memory in [16, 18, 19, 20, 24, 32] {
    for restarts in [false, true] { _ = Trial { memory, restarts }.run() }
  }

  var rng = random.new(1)
  for _ in 0..12 {
    _ = Trial {
      memory: 16 + rng.below(33),
      restarts: rng.below(2) == 0,
      name_size: 1 + rng.below(64),
      agent_name_size: 1 + rng.below(255),
      stoppages_per_ship: rng.below(2) * rng.below(501),
      is_crowded: true,
    }.run()
  }
}
