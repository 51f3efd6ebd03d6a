// Where connections wait to hear of a ship's turn. The desk decides whose turn it is, so a ship
// keeps its place whether or not anyone is listening.
import server/listener
import server/waiters
import ./ships { Name }

pub shared port Board = Watched { watch, announce, answer_waiter }

// The ships that someone has asked to wait for, and whose turn hasn't come.
pub type Watched { ships: Set<List<u8>> = Set(), waiting: waiters.Waiters = waiters.Waiters.new() }

pub fn new() -> Watched { Watched {} }

// News isn't used up, so there's enough for every connection that waits for the ship.
const enough_for_all = 1 << 32

pub fn Watched.watch(edit self, ship: Name) { _ = @ships.add(copy ship.bytes) }

pub fn Watched.announce(edit self, ship: Name) {
  @ships.swap_remove(ship.bytes)
  @waiting.wake(ship, enough_for_all)
}

pub fn Watched.answer_waiter(edit self, query: waiters.Query) -> waiters.Reply {
  @waiting.answer(query, ship => if @ships.has(ship) { 0 } else { enough_for_all })
}

// The rest of what's held behind a wait stays with the operating system. The listener allows each
// connection 20 KB, and waits that used up the server's memory would be stopped with no reply.
const read_ahead_bytes = 1024

// Returns once the ship isn't watched, the time is up or the server is stopping.
pub fn wait_for_turn(edit connection: listener.Connection, ship: Name, timeout: Duration) {
  connection.flush()
  _ = waiters.wait_in_queue(
    edit connection,
    [ship],
    timeout,
    waiters.WaitOptions { read_ahead_bytes },
    query => Board.answer_waiter(query),
    _ => some(true),
  )
}
