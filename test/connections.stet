// Has the agents take every connection that they can, which a scene has no limit on.
import net
import random
import tasks
import ./driver { Setup, crowd, expect_reply, read_lines, sign_in }

const agent_count = 12

fn release_past_waits(setup: Setup) {
  server = setup.start()
  expect_reply(sign_in("0"), "NOTICE gjoa wibon 0s", "OK expected")
  expect_reply(sign_in("0"), "ARRIVE gjoa", "OK waiting 1")
  _ = tasks.sleep(200ms)  // This gives the server time to see that those have closed.

  var waits = crowd("0", "WAIT gjoa\n"), others: List<net.Conn> = [sign_in("1")]
  _ = sign_in("office")
  for agent in 2..agent_count { others.append(crowd("{agent}", "")) }
  expect_reply(sign_in("office"), "RELEASE south", "OK held gjoa")
  for client in waits {
    if read_lines(client, 1) != ["OK shifting south"] { panic("a wait didn't hear") }
  }

  first_count = waits.size
  waits.clear()
  others.clear()
  _ = tasks.sleep(1s)
  count = crowd("0", "").size
  if count != first_count {
    panic("an agent had {first_count} connections, and then {count}")
  }

  driver.kill(server)
}

// Agents take all that they can and give it up, in any order, and do anything with it meanwhile.
fn draw_crowds(seed: Int) {
  var rng = random.new(seed)
  setup = if seed % 2 == 0 {
    Setup { agent_count: agent_count + 1, files: 100 + rng.below(500), folder: "drawn-{seed}" }
  } else {
    Setup { agent_count: agent_count + 1, memory: 16 + rng.below(32), folder: "drawn-{seed}" }
  }

  server = setup.start()
  var held = List.filled_by(agent_count, _ => List<net.Conn>())
  for step in 0..20 {
    agent = rng.below(agent_count)
    ship = "ship-{step}"
    uses: List<Text> = ["", "STATUS {ship}", "ARRIVE {ship}\nWAIT {ship}\n"]
    if step > 0 and rng.below(4) == 0 {
      held[agent].clear()
    } else {
      held[agent].append(crowd("{agent}", uses[rng.below(3)]))
    }

    expect_reply(sign_in("office"), "CLOSE north", "ERR not_free")
    if step == 0 { _ = sign_in("{agent_count}") }
  }

  driver.kill(server)
}

fn main() {
  for seed in 0..8 { draw_crowds(seed) }
  release_past_waits(Setup { agent_count, files: 1024, folder: "few-files" })
  release_past_waits(Setup { agent_count, memory: 64, folder: "little-memory" })
}
