// Runs the built server short of memory, which a scene can't do.
import net
import tasks
import ./driver { Setup, crowd, expect_reply, read_lines, sign_in }
import ./fleet { fill_memory, longest_name, ship_name }

// Each ship keeps its agent's name, so the longest one fills the memory soonest.
const small: Setup = Setup { agent_count: 1, agent_name_size: 255, memory: 16 }

// What's held behind each of these waits is more than a connection's share of the memory.
fn crowd_waits(ann: net.Conn) {
  expect_reply(ann, "ARRIVE awaited", "OK arrived")
  held = "STATUS {ship_name(0)}\n".repeat(800)
  clients = crowd("0", "WAIT awaited\n{held}")

  _ = tasks.sleep(1s)  // This gives the server time to read ahead.
  expect_reply(ann, "SAIL awaited", "OK sailed")
  for client in clients {
    if read_lines(client, 801)[0] != "OK sailed" { panic("a wait didn't hear of the sailing") }
  }
}

fn expect_room_to_run_out(ann: net.Conn, first: Int) {
  count = fill_memory(ann, longest_name, first)
  if not (10_000 < count < 100_000) { panic("the memory took {count} ships") }
}

// More memory takes more ships, and the server then won't start with less than it can serve them
// in.
fn outgrow_memory() {
  larger = Setup { ..small, memory: 28 }.start()
  expect_room_to_run_out(sign_in("0"), 100_000)
  driver.kill(larger)

  smaller = small.launch()
  if tasks.limit_waits(30s, () => Exec.wait(smaller)) is not :exited(2) {
    panic("the server didn't refuse to start")
  }
}

fn main() {
  crowded = small.start()
  crowd_waits(sign_in("0"))
  driver.kill(crowded)

  killed = small.start()
  ann = sign_in("0")
  expect_reply(ann, "ARRIVE first", "OK arrived")
  expect_reply(ann, "NOTICE stopped port 0s", "OK expected")
  expect_reply(ann, "CHARTER stopped 1h 100 50", "OK expected")
  expect_reply(ann, "STOP stopped rain", "OK expected stopped rain")
  expect_room_to_run_out(ann, 0)
  expect_reply(ann, "RESUME stopped", "OK expected")
  expect_reply(ann, "STOP stopped rain", "ERR too_many_stoppages")
  expect_reply(ann, "AMEND stopped 2h 100 50", "OK expected")
  expect_reply(ann, "STATUS first", "OK arrived")
  driver.kill(killed)

  server = small.start()
  expect_reply(sign_in("0"), "STATUS first", "OK arrived")
  driver.kill(server)
  outgrow_memory()
}
