// Fills the port and then the memory, and has the office work through every ship.
import exec
import io
import net
import settings
import tasks
import ./driver { Agents, Machine, ask, expect_reply, read_lines, sign_in }

const ships_per_agent = 999
const agent_count = 11  // The last one fills the memory.

// `memory` is in megabytes.
pub data Trial { memory: Int, restarts: Bool = false }

fn Trial.start_server(self, port: net.Port, folder: Str) -> exec.Child {
  driver.start_server(port, Machine { memory: @memory, folder }, Agents { count: agent_count })
}

fn Trial.ship(self, number: Int) -> Text { "ship/{number}" }

// Returns the numbers of the ships that were taken.
fn Trial.fill_port(self, agents: [net.Conn]) -> List<Int> {
  var taken = List<Int>()
  for number in 0..(agent_count - 1) * ships_per_agent {
    agent = agents[number / ships_per_agent]
    reply = ask(agent, "NOTICE {@ship(number)} wibon 0s")
    if reply == "ERR too_many_ships" { continue }
    if reply != "OK expected" { panic("ship {number} got {reply}") }
    taken.push(number)
    expect_reply(agent, "ARRIVE {@ship(number)}", "OK waiting {taken.size}")
  }

  taken
}

fn Trial.fill_memory(self, agent: net.Conn) {
  for number in 0..1_000_000 {
    name = "old/{number}"
    reply = ask(agent, "ARRIVE {name}")
    if reply == "ERR too_many_ships" { return }
    if reply != "OK arrived" { panic("{name} got {reply}") }
    expect_reply(agent, "SAIL {name}", "OK sailed")
  }

  panic("no ship was refused")
}

fn Trial.show_demurrage(self, agents: [net.Conn], ships: [Int]) {
  for at, number in ships {
    agent = agents[number / ships_per_agent]
    expect_reply(agent, "CHARTER {@ship(number)} 1s 100 1", "OK waiting {at + 1}")
  }

  _ = tasks.sleep(2s)
  for number in ships {
    lines = driver.ask_for_listing(agents[number / ships_per_agent], "STATEMENT {@ship(number)}")
    if not lines.any(line => line.starts_with("demurrage ")) { panic("there's no demurrage") }
  }
}

fn Trial.fill(self, port: net.Port) -> List<Int> {
  agents = List.filled_by(agent_count, agent => sign_in(port, "{agent}"))
  ships = @fill_port(agents)
  @fill_memory(agents[agent_count - 1])
  @show_demurrage(agents, ships)
  ships
}

fn Trial.empty_port(self, port: net.Port, ships: [Int]) {
  last = ships.last() else panic("no ship was taken")
  wait = sign_in(port, "{last / ships_per_agent}")
  wait.add("WAIT {@ship(last)}\n".bytes)

  office = sign_in(port, "office")
  listed = driver.ask_for_listing(office, "QUEUE").map(line => Text(line.cut(' ').0))
  if listed != ships.map(number => @ship(number)) { panic("the queue is wrong") }
  for at, number in ships {
    expect_reply(office, "WAIT {@ship(number)} 0s", "OK waiting {at + 1}")
  }

  for number in ships[..ships.size - 1] {
    expect_reply(office, "SAIL {@ship(number)}", "OK sailed")
  }

  expect_reply(sign_in(port, "office"), "RELEASE north", "OK held {@ship(last)}")
  if read_lines(wait, 1) != ["OK shifting north"] { panic("the wait didn't hear") }
}

// Returns how many waiting ships the server took.
pub fn Trial.run(self) -> Int {
  Log.line("trying {self}")
  port = settings.port("PORT") else panic("PORT isn't set")
  io.with_temp_folder(folder => {
    var server = @start_server(port, folder.display())
    ships = @fill(port)
    if @restarts {
      _ = exec.stop(server, :kill, 10s)
      server = @start_server(port, folder.display())
    }

    @empty_port(port, ships)
    _ = exec.stop(server, :kill, 10s)
    ships.size
  })
}
