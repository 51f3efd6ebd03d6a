// Fills the port and then the memory, and has the office work through every ship.
import io
import net
import tasks
import ./driver { Setup, ask, crowd, expect_reply, read_lines, sign_in }

const ships_per_agent = 999
const agent_count = 11  // The last one fills the memory.

// `memory` is in megabytes.
pub data Trial {
  memory: Int,
  restarts: Bool = false,
  name_size: Int = 1,  // Shorter names of ships and stoppages are padded.
  agent_name_size: Int = 1,
  stoppages_per_ship: Int = 0,  // for each of the ships that fill the memory
  is_crowded: Bool = false,     // Agents take every connection, and the office lists on several.
}

fn Trial.ship(self, number: Int) -> Text { "ship/{number}".pad_start(@name_size, 's') }

// Returns the numbers of the ships that were taken.
fn Trial.fill_port(self, agents: [net.Conn]) -> List<Int> {
  var taken = List<Int>()
  for number in 0..(agent_count - 1) * ships_per_agent {
    agent = agents[number / ships_per_agent]
    reply = ask(agent, "NOTICE {@ship(number)} wibon 0s")
    if reply == "ERR too_many_ships" { continue }
    if reply != "OK expected" { panic("ship {number} got {reply}") }
    taken.push(number)
    expect_reply(agent, "ARRIVE {@ship(number)}", "OK waiting {taken.size}")
  }

  taken
}

fn Trial.fill_memory(self, agent: net.Conn) {
  for number in 0..1_000_000 {
    name = "old/{number}".pad_start(@name_size, 's')
    reply = ask(agent, "ARRIVE {name}")
    if reply == "ERR too_many_ships" { return }
    if reply != "OK arrived" { panic("{name} got {reply}") }
    if @stoppages_per_ship > 0 { @stop_often(agent, name) }
    expect_reply(agent, "SAIL {name}", "OK sailed")
  }

  panic("no ship was refused")
}

fn Trial.stop_often(self, agent: net.Conn, name: Str) {
  _ = ask(agent, "NOTICE {name} wibon 0s")
  _ = ask(agent, "CHARTER {name} 1h 100 1")
  for _ in 0..@stoppages_per_ship {
    reply = ask(agent, "STOP {name} {"r".repeat(@name_size)}")
    if reply == "ERR too_many_stoppages" { return }
    if not ask(agent, "RESUME {name}").starts_with("OK") { panic("a stoppage got {reply}") }
  }
}

fn Trial.show_demurrage(self, agents: [net.Conn], ships: [Int]) {
  for at, number in ships {
    agent = agents[number / ships_per_agent]
    expect_reply(agent, "CHARTER {@ship(number)} 1s 100 1", "OK waiting {at + 1}")
  }

  _ = tasks.sleep(2s)
  for number in ships {
    lines = driver.ask_for_listing(agents[number / ships_per_agent], "STATEMENT {@ship(number)}")
    if not lines.any(line => line.starts_with("demurrage ")) { panic("there's no demurrage") }
  }
}

fn Trial.fill(self) -> List<Int> {
  agents = List.filled_by(agent_count, agent => sign_in("{agent}"))
  ships = @fill_port(agents)
  @fill_memory(agents[agent_count - 1])
  @show_demurrage(agents, ships)
  ships
}

// Every connection that the agents can get asks for more than it reads, or holds requests behind a
// wait.
fn Trial.crowd_in(self, ships: [Int]) -> List<net.Conn> {
  var clients = List<net.Conn>()
  for agent in 0..agent_count {
    ship = @ship(ships.first_where(number => number / ships_per_agent == agent) else 0)
    line = "{if agent % 2 == 0 { "STATEMENT" } else { "WAIT" }} {ship}\n"
    clients.append(crowd("{agent}", line.repeat(60_000 / line.size)))
  }

  _ = tasks.sleep(1s)  // This gives the server time to fill its buffers.
  clients
}

fn Trial.list_queue(self, office: net.Conn, ships: [Int]) {
  listed = driver.ask_for_listing(office, "QUEUE").map(line => Text(line.cut(' ').0))
  if listed != ships.map(number => @ship(number)) { panic("the queue is wrong") }
}

fn Trial.empty_port(self, ships: [Int]) {
  last = ships.last() else panic("no ship was taken")
  wait = sign_in("{last / ships_per_agent}")
  wait.add("WAIT {@ship(last)}\n".bytes)

  _crowd = if @is_crowded { @crowd_in(ships) } else { [] }
  if @is_crowded {
    _ = tasks.map_index(4, _ => @list_queue(sign_in("office"), ships))
  }

  office = sign_in("office")
  @list_queue(office, ships)
  for at, number in ships {
    expect_reply(office, "WAIT {@ship(number)} 0s", "OK waiting {at + 1}")
  }

  for number in ships[..ships.size - 1] {
    expect_reply(office, "SAIL {@ship(number)}", "OK sailed")
  }

  expect_reply(sign_in("office"), "RELEASE north", "OK held {@ship(last)}")
  if read_lines(wait, 1) != ["OK shifting north"] { panic("the wait didn't hear") }
}

// Returns how many waiting ships the server took.
pub fn Trial.run(self) -> Int {
  Log.line("trying {self}")
  io.with_temp_folder(folder => {
    setup = Setup {
      agent_count,
      agent_name_size: @agent_name_size,
      memory: @memory,
      folder: folder.display(),
    }

    var server = setup.start()
    ships = @fill()
    if @restarts {
      driver.kill(server)
      server = setup.start()
    }

    @empty_port(ships)
    driver.kill(server)
    ships.size
  })
}
