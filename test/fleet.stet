// What the scripts do with ships by the thousand. Ships are numbered, and `name_size` is what
// shorter names are padded to.
import error
import net
import ./driver { ask, ask_for_listing, expect_reply }

pub const longest_name = 64

pub fn ship_name(number: Int, name_size: Int = longest_name) -> Text {
  "ship/{number}".pad_start(name_size, 's')
}

// Gives each agent that many ships, and puts them in the queue. Returns the numbers of those that
// were taken. `after_agent` is called once an agent has sent all of its own.
pub fn fill_port(
  agents: [net.Conn],
  ships_per_agent: Int,
  name_size: Int,
  after_agent: fn(net.Conn) fails error.Error,
) -> List<Int> {
  var taken = List<Int>()
  for at, agent in agents {
    for number in at * ships_per_agent..(at + 1) * ships_per_agent {
      name = ship_name(number, name_size)
      reply = ask(agent, "NOTICE {name} wibon 0s")
      if reply == "ERR too_many_ships" { continue }
      if reply != "OK expected" { panic("{name} got {reply}") }
      taken.push(number)
      expect_reply(agent, "ARRIVE {name}", "OK waiting {taken.size}")
    }

    after_agent(agent)
  }

  taken
}

// Reports new ships, numbered from `first`, until one is refused. Each sails once it has had its
// stoppages, so no quota is reached. Returns how many were taken.
pub fn fill_memory(agent: net.Conn, name_size: Int, first: Int = 0, stoppages: Int = 0) -> Int {
  for count in 0..1_000_000 {
    name = "old/{first + count}".pad_start(name_size, 's')
    reply = ask(agent, "ARRIVE {name}")
    if reply == "ERR too_many_ships" { return count }
    if reply != "OK arrived" { panic("{name} got {reply}") }
    if stoppages > 0 { stop_often(agent, name, stoppages, "r".repeat(name_size)) }
    expect_reply(agent, "SAIL {name}", "OK sailed")
  }

  panic("no ship was refused")
}

fn stop_often(agent: net.Conn, name: Str, times: Int, reason: Str) {
  _ = ask(agent, "NOTICE {name} wibon 0s")
  _ = ask(agent, "CHARTER {name} 1h 100 1")
  for _ in 0..times {
    reply = ask(agent, "STOP {name} {reason}")
    if reply == "ERR too_many_stoppages" { return }
    if not ask(agent, "RESUME {name}").starts_with("OK") { panic("a stoppage got {reply}") }
  }
}

// Returns the lines of QUEUE, which has to list just these ships, in order.
pub fn list_queue(office: net.Conn, ships: [Int], name_size: Int) -> List<Text> {
  lines = ask_for_listing(office, "QUEUE")
  if lines.map(line => Text(line.cut(' ').0)) != ships.map(number => ship_name(number, name_size)) {
    panic("the queue is wrong")
  }

  lines
}
