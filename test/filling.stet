// Fills the port and then the memory, and has the office work through every ship.
import io
import net
import tasks
import ./driver { Setup, crowd, expect_reply, read_lines, sign_in }
import ./fleet { fill_memory, fill_port, list_queue, ship_name }

const ships_per_agent = 999
const agent_count = 11  // The last one fills the memory.

// `memory` is in megabytes.
pub data Trial {
  memory: Int,
  restarts: Bool = false,
  name_size: Int = 1,  // Shorter names of ships and stoppages are padded.
  agent_name_size: Int = 1,
  stoppages_per_ship: Int = 0,  // for each of the ships that fill the memory
  is_crowded: Bool = false,     // Agents take every connection, and the office lists on several.
}

fn Trial.show_demurrage(self, agents: [net.Conn], ships: [Int]) {
  for at, number in ships {
    agent = agents[number / ships_per_agent]
    expect_reply(agent, "CHARTER {ship_name(number, @name_size)} 1s 100 1", "OK waiting {at + 1}")
  }

  _ = tasks.sleep(2s)
  for number in ships {
    agent = agents[number / ships_per_agent]
    lines = driver.ask_for_listing(agent, "STATEMENT {ship_name(number, @name_size)}")
    if not lines.any(line => line.starts_with("demurrage ")) { panic("there's no demurrage") }
  }
}

fn Trial.fill(self) -> List<Int> {
  agents = List.filled_by(agent_count, agent => sign_in("{agent}"))
  ships = fill_port(agents[..agent_count - 1], ships_per_agent, @name_size, _ => {})
  _ = fill_memory(agents[agent_count - 1], @name_size, stoppages: @stoppages_per_ship)
  @show_demurrage(agents, ships)
  ships
}

// Every connection that the agents can get asks for more than it reads, or holds requests behind a
// wait.
fn Trial.crowd_in(self, ships: [Int]) -> List<net.Conn> {
  var clients = List<net.Conn>()
  for agent in 0..agent_count {
    own = ships.first_where(number => number / ships_per_agent == agent) else 0
    ship = ship_name(own, @name_size)
    line = "{if agent % 2 == 0 { "STATEMENT" } else { "WAIT" }} {ship}\n"
    clients.append(crowd("{agent}", line.repeat(60_000 / line.size)))
  }

  _ = tasks.sleep(1s)  // This gives the server time to fill its buffers.
  clients
}

fn Trial.empty_port(self, ships: [Int]) {
  last = ships.last() else panic("no ship was taken")
  wait = sign_in("{last / ships_per_agent}")
  wait.add("WAIT {ship_name(last, @name_size)}\n".bytes)

  _crowd = if @is_crowded { @crowd_in(ships) } else { [] }
  if @is_crowded {
    _ = tasks.map_index(4, _ => list_queue(sign_in("office"), ships, @name_size).size)
  }

  office = sign_in("office")
  _ = list_queue(office, ships, @name_size)
  for at, number in ships {
    expect_reply(office, "WAIT {ship_name(number, @name_size)} 0s", "OK waiting {at + 1}")
  }

  for number in ships[..ships.size - 1] {
    expect_reply(office, "SAIL {ship_name(number, @name_size)}", "OK sailed")
  }

  expect_reply(sign_in("office"), "RELEASE north", "OK held {ship_name(last, @name_size)}")
  if read_lines(wait, 1) != ["OK shifting north"] { panic("the wait didn't hear") }
}

// Returns how many waiting ships the server took.
pub fn Trial.run(self) -> Int {
  Log.line("trying {self}")
  io.with_temp_folder(folder => {
    setup = Setup {
      agent_count,
      agent_name_size: @agent_name_size,
      memory: @memory,
      folder: folder.display(),
    }

    var server = setup.start()
    ships = @fill()
    if @restarts {
      driver.kill(server)
      server = setup.start()
    }

    @empty_port(ships)
    driver.kill(server)
    ships.size
  })
}
