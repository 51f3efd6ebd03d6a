// Where connections wait to hear of a ship's turn. The desk decides whose turn it is, so a ship
// keeps its place whether or not anyone is listening.
import server/listener
import server/waiters
import ./ships { Name }

pub shared port Board = Watched { watch, unwatch, announce, answer_waiter }

// The ships whose turn hasn't come, and how many connections have asked to wait for each.
pub type Watched {
  ships: Map<List<u8>, Int> = Map(),
  waiting: waiters.Waiters = waiters.Waiters.new(),
}

pub fn new() -> Watched { Watched {} }

// News isn't used up, so there's enough for every connection that waits for the ship.
const enough_for_all = 1 << 32

pub fn Watched.watch(edit self, ship: Name) { @ships.increment(ship.bytes) }

// A ship is forgotten with its last wait, so that the board takes no more memory than they do.
pub fn Watched.unwatch(edit self, ship: Name) {
  edit count = @ships.get(ship.bytes) else return
  count -= 1
  if count == 0 { @ships.swap_remove(ship.bytes) }
}

unique type Watch { ship: Name } cleanup Board.unwatch(ship)

pub fn Watched.announce(edit self, ship: Name) {
  @ships.swap_remove(ship.bytes)
  @waiting.wake(ship, enough_for_all)
}

pub fn Watched.answer_waiter(edit self, query: waiters.Query) -> waiters.Reply {
  @waiting.answer(query, ship => if @ships.has(ship) { 0 } else { enough_for_all })
}

// The rest of what's held behind a wait stays with the operating system. A connection has to fit
// in memory.stet's `connection_size`, since waits that used up the server's memory would be stopped
// with no reply.
const read_ahead_bytes = 1024

// Returns once the ship isn't watched, the time is up or the server is stopping. Call it once
// for each WAIT that the desk has accepted.
pub fn wait_for_turn(edit connection: listener.Connection, ship: Name, timeout: Duration) {
  _watch = Watch { ship }
  connection.flush()
  _ = waiters.wait_in_queue(
    edit connection,
    [ship],
    timeout,
    waiters.WaitOptions { read_ahead_bytes },
    query => Board.answer_waiter(query),
    _ => some(true),
  )
}
