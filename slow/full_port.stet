// test/full_port.stet at other limits, and with restarts. README.md says how to run it.
import ../test/filling { Trial }

fn main() {
  for memory in [16, 18, 19, 20, 24, 32] {
    for restarts in [false, true] { _ = Trial { memory, restarts }.run() }
  }
}
