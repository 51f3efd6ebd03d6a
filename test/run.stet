// Runs the built server on real sockets and a real disk, with as many ships as it allows and the
// longest names. It's killed with the queue full, and has to come back with the same queue.
import exec
import net
import unix
import ./driver { Setup, expect_reply, read_lines, ship_name, sign_in }

const agent_count = 11  // Ten fill the port.
const ships_per_agent = 1000
const listener_count = 200
const longest_reason: Text = "r".repeat(64)
const setup: Setup = Setup { agent_count }

fn fill_port() {
  for agent in 0..agent_count - 1 {
    client = sign_in("{agent}")
    for number in agent * ships_per_agent..(agent + 1) * ships_per_agent {
      expect_reply(client, "NOTICE {ship_name(number)} wibon 6h", "OK expected")
      expect_reply(client, "ARRIVE {ship_name(number)}", "OK waiting {number + 1}")
    }

    expect_reply(client, "ARRIVE extra", "ERR too_many_ships")
  }

  expect_reply(sign_in("{agent_count - 1}"), "ARRIVE extra", "ERR too_many_ships")
}

fn stop_line() -> Text { "STOP {ship_name(1)} {longest_reason}" }

fn use_up_stoppages(agent: net.Conn) {
  expect_reply(agent, "CHARTER {ship_name(1)} 8760h 9999999.99 9999999.99", "OK waiting 2")
  for _ in 0..500 {
    expect_reply(agent, stop_line(), "OK waiting 2 stopped {longest_reason}")
    expect_reply(agent, "RESUME {ship_name(1)}", "OK waiting 2")
  }
}

fn amend_line() -> Text { "AMEND {ship_name(1)} 8760h 9999999.99 9999999.98" }

fn list_queue() -> List<Text> {
  office = sign_in("office")
  office.add("QUEUE\n".bytes)
  read_lines(office, 1 + (agent_count - 1) * ships_per_agent)
}

fn serve_first_ship() {
  first = ship_name(0)
  listeners = List.filled_by(listener_count, _ => sign_in("0"))
  for listener in listeners { listener.add("WAIT {first}\n".bytes) }

  office = sign_in("office")
  expect_reply(office, "RELEASE north", "OK held {first}")
  for listener in listeners {
    if read_lines(listener, 1) != ["OK shifting north"] { panic("a connection didn't hear") }
  }

  // A ship that sails makes room for another.
  expect_reply(office, "SAIL {first}", "OK sailed")
  expect_reply(listeners[0], "ARRIVE extra", "OK arrived")
}

fn main() {
  killed = setup.start()
  fill_port()
  use_up_stoppages(sign_in("0"))
  expect_reply(sign_in("0"), amend_line(), "OK waiting 2")
  queue = list_queue()
  driver.kill(killed)

  server = setup.start()
  if list_queue() != queue { panic("the queue changed over a restart") }
  expect_reply(sign_in("0"), stop_line(), "ERR too_many_stoppages")
  expect_reply(sign_in("0"), amend_line(), "ERR unchanged")
  serve_first_ship()

  // On Windows, :term is a kill.
  stopped = exec.stop(server, :term, 10s)
  if stopped is not :exited(0) and Process.system() is not :windows {
    panic("the server didn't stop cleanly")
  }
}
