// How the memory is shared out among ships, connections and long replies.
import net
import runtime
import serving
import tasks
import server/config
import ./archive
import ./harbour { Harbour }
import ./replies

// The shares of the limit. What they leave below the runtime's line is for a table that doubles,
// which the runtime only lets it do while under half is in use.
fn for_ships(limit: Size) -> Size { limit / 2 }
fn for_connections(limit: Size) -> Size { limit / 5 }
fn for_long_replies(limit: Size) -> Size { limit / 16 }

// Beyond this, the runtime stops connections.
fn runtime_line(limit: Size) -> Size { limit / 8 * 7 }

// Beyond this, `config.has_memory_for_growth` says no.
fn library_line(limit: Size) -> Size { limit * 7 / 10 }

// These are in bytes, and were measured.
const connection_size = 40 << 10  // with its buffers full
const statement_size = 128 << 10  // with 500 stoppages
const queue_size = 4 << 20        // with 10,000 ships and the longest names
const charter_size = 96
const charge_size = 144
const sailing_size = 48           // net of what it frees, or to sort the ship for QUEUE until then
const packed_stoppage_size = 88   // with the longest reason
const table_growth_per_ship = 20  // when the table of sailed ships next grows

const min_connections = 24

// Beyond this, the runtime begins to stop the connections that hand the desk a request.
const max_lasting_percent = 84

// How many of each there may be at once.
pub data Shares { connections: Size, statements: Size, queues: Size }

// How much more the ships may need, for the requests that are never refused for lack of memory.
// `charged` counts the ships in port that have been shown demurrage.
pub fn promised(state: Harbour, charged: Size) -> Size {
  unchartered = state.in_port.count((_, ship) => ship.papers().charter is none)
  var stoppages: Size = 0
  for _, ship in state.in_port {
    // A ship that has too many to pack takes less than that.
    stoppages =
      stoppages.plus_capped(min(ship.papers().stoppages.size, archive.max_packed_stoppages))
  }

  total = i128(replies.queue_size(state))
    + i128(unchartered) * charter_size
    + i128(state.in_port.size - charged) * charge_size
    + i128(state.in_port.size) * sailing_size
    + i128(stoppages) * packed_stoppage_size
    + i128(state.sailed.size()) * table_growth_per_ship
  Size.of(total) else panic("the ships fit in memory, and only those in port are charged")
}

// Whether another ship or stoppage fits in the ships' half.
pub fn has_room(promised_bytes: Size) -> Bool {
  claim last config.has_memory_for_growth(bytes) returned fits
    and fits == result
    and bytes >= promised_bytes

  // Asking for the gap as well brings the library's line down to the ships' share.
  limit = measure(:memory_limit) else 0
  gap = library_line(limit) - for_ships(limit)
  config.has_memory_for_growth(gap + promised_bytes)
}

// Call it once the logs have been read. It fails if their ships leave too little to serve them.
pub fn share_out(promised_bytes: Size) -> Shares {
  limit = measure(:memory_limit) else Size.largest()
  needed = (measure(:memory_long_lived) else 0) + promised_bytes
  shares(limit, needed) else fail config.invalid(
    "STET_MEMORY",
    "is too little to serve the ships in the data folder, so give the server more",
  )
}

// Returns none where there's no limit, as in a test.
fn measure(what: net.Metric) -> Size? { Size.of(try runtime.read(what)) }

// Ships can be over their half after the limit is lowered, or in an older build's data. There are
// then fewer connections.
fn shares(limit: Size, needed: Int) -> Shares? {
  require needed >= 0

  left_over = runtime_line(limit) - for_long_replies(limit) - needed
  room = min(for_connections(limit), left_over)
  if room < min_connections * connection_size { return none }

  per_kind = for_long_replies(limit) / 2  // for statements, and as much for queues
  Shares {
    connections: room / connection_size,
    statements: max(2, per_kind / statement_size),
    queues: max(1, per_kind / queue_size),
  }
}

expect shares(16 << 20, each(0, 8 << 20)) == Shares { connections: 81, statements: 4, queues: 1 }
expect shares(16 << 20, 12 << 20)?.connections == 25
expect shares(16 << 20, 13 << 20) is none
expect shares(1 << 30, 0) == Shares { connections: 5242, statements: 256, queues: 8 }

// Runs until it's canceled. If the shares are wrong and the memory does fill up for good, the
// runtime stops every connection but not the process, so this does.
pub fn quit_if_exhausted() {
  if stays_true(() => serving.lasts_past(max_lasting_percent, 0)) {
    Log.line("the memory is too full to go on")
    tasks.quit(102)  // as the runtime does when it has none left
  }
}

// Returns true once the test has passed five times running, a second apart, or false if canceled.
fn stays_true(test: fn() -> Bool) -> Bool {
  var times = 0
  while times < 5 {
    if tasks.sleep(1s) is not :woke { return false }
    times = if test() { times + 1 } else { 0 }
  }

  true
}
