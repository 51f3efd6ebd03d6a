// Fills the memory with the stoppages of ships that are all still in port, and then sails them.
// Their stoppages lie mixed up in memory, so a sailing frees little that can be used again.
import io
import net
import ../test/driver { Setup, ask, expect_reply, sign_in }

fn stop_each_ship(agent: net.Conn, ship_count: Int) {
  for _ in 0..500 {
    for ship in 0..ship_count {
      if ask(agent, "STOP {ship} {"r".repeat(64)}") == "ERR too_many_stoppages" { return }
      expect_reply(agent, "RESUME {ship}", "OK expected")
    }
  }

  panic("no stoppage was refused")
}

fn main() {
  io.with_temp_folder(folder => fill_and_sail(folder.display()))
}

fn fill_and_sail(folder: Str) {
  ship_count = 1000
  server = Setup { agent_count: 1, memory: 16, folder }.start()
  agent = sign_in("0")
  for ship in 0..ship_count {
    expect_reply(agent, "NOTICE {ship} wibon 0s", "OK expected")
    expect_reply(agent, "CHARTER {ship} 8760h 100 1", "OK expected")
  }

  stop_each_ship(agent, ship_count)
  _crowd = driver.crowd("0", "STATEMENT 0\n".repeat(1000))
  office = sign_in("office")
  for ship in 0..ship_count { expect_reply(office, "SAIL {ship}", "OK sailed") }
  driver.kill(server)
}
