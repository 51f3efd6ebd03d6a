// Runs the built server on real sockets and a real disk, with as many ships as it allows and the
// longest names. It's killed with the queue full, and has to come back with the same queue.
import exec
import net
import unix
import ./driver { Setup, expect_reply, read_lines, sign_in }
import ./fleet { fill_port, list_queue, longest_name, ship_name }

const agent_count = 11  // Ten fill the port.
const ships_per_agent = 1000
const listener_count = 200
const longest_reason: Text = "r".repeat(longest_name)
const setup: Setup = Setup { agent_count }

fn expect_no_room(agent: net.Conn) { expect_reply(agent, "ARRIVE extra", "ERR too_many_ships") }

// Each agent reaches its own quota, and the last finds the port's used up.
fn reach_quotas() -> List<Int> {
  agents = List.filled_by(agent_count, agent => sign_in("{agent}"))
  ships = fill_port(agents[..agent_count - 1], ships_per_agent, longest_name, expect_no_room)
  if ships.size != 10_000 { panic("a ship was refused within its quota") }
  expect_no_room(agents[agent_count - 1])
  ships
}

fn stop_line() -> Text { "STOP {ship_name(1)} {longest_reason}" }

fn use_up_stoppages(agent: net.Conn) {
  expect_reply(agent, "CHARTER {ship_name(1)} 8760h 9999999.99 9999999.99", "OK waiting 2")
  for _ in 0..500 {
    expect_reply(agent, stop_line(), "OK waiting 2 stopped {longest_reason}")
    expect_reply(agent, "RESUME {ship_name(1)}", "OK waiting 2")
  }
}

fn amend_line() -> Text { "AMEND {ship_name(1)} 8760h 9999999.99 9999999.98" }

fn serve_first_ship() {
  first = ship_name(0)
  listeners = List.filled_by(listener_count, _ => sign_in("0"))
  for listener in listeners { listener.add("WAIT {first}\n".bytes) }

  office = sign_in("office")
  expect_reply(office, "RELEASE north", "OK held {first}")
  for listener in listeners {
    if read_lines(listener, 1) != ["OK shifting north"] { panic("a connection didn't hear") }
  }

  // A ship that sails makes room for another.
  expect_reply(office, "SAIL {first}", "OK sailed")
  expect_reply(listeners[0], "ARRIVE extra", "OK arrived")
}

fn main() {
  killed = setup.start()
  ships = reach_quotas()
  use_up_stoppages(sign_in("0"))
  expect_reply(sign_in("0"), amend_line(), "OK waiting 2")
  queue = list_queue(sign_in("office"), ships, longest_name)
  driver.kill(killed)

  server = setup.start()
  if list_queue(sign_in("office"), ships, longest_name) != queue {
    panic("the queue changed over a restart")
  }

  expect_reply(sign_in("0"), stop_line(), "ERR too_many_stoppages")
  expect_reply(sign_in("0"), amend_line(), "ERR unchanged")
  serve_first_ship()

  // On Windows, :term is a kill.
  stopped = exec.stop(server, :term, 10s)
  if stopped is not :exited(0) and Process.system() is not :windows {
    panic("the server didn't stop cleanly")
  }
}
