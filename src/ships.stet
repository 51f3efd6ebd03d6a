// One ship's call at the port: what has happened to it so far, and what may happen next.
import bytes { Bytes }
import ./papers { Charter, Papers }
import ./refusal { Refusal }

// The time in whole seconds since 1970, up to the end of the year 9999.
pub type Time = Int where 0 <= it <= 253_402_300_799

const name_bytes = ascii_set_where(c => c is 'a'..='z' | '0'..='9' | '-' | '_' | '.' | '/')

// The name of a ship or a berth, or the reason for a stoppage. It has one spelling, and is safe to
// print as a word of a reply.
pub type Name = Text where 1 <= it.size <= 64 and it.bytes.all(byte => name_bytes.has(byte))

// The charter's terms. `wibon` is 'whether in berth or not'.
pub type Terms = berth | port | wibon

// In seconds, and up to a year.
pub type NoticePeriod = Int where 0 <= it <= 365 * 24 * 3600

// A notice of readiness, which is accepted at the time that it's tendered.
pub data Notice { at: Time, terms: Terms, period: NoticePeriod }

// `number` counts the port's arrivals, so it orders those of the same second.
pub data Arrival { at: Time, number: Int }

// The berth that a ship was given, and when. It's shifting from then until it moors.
pub data Turn { at: Time, berth: Name }

// A waiting ship's place in the queue. The lowest goes first.
pub type Rank = (Time, Time, Int)

pub type Ship {
  pub readonly agent: Text,
  pub readonly notice: Notice? = none,
  pub readonly arrival: Arrival? = none,
  pub readonly turn: Turn? = none,
  pub readonly moored_at: Time? = none,
  pub readonly sailed_at: Time? = none,

  // A ship whose papers are blank only pays for a pointer.
  filed_papers: Frozen<Papers>? = none,
}
  // A ship's events are in an order that could have happened.
  claim if @turn is some(turn) {
    @notice is some(notice)
      and notice.at <= turn.at
      and @arrival is some(arrival)
      and arrival.at <= turn.at
  }
  claim if @moored_at is some(moored) { @turn is some(turn) and turn.at <= moored }
  claim @filed_papers?.charter is none or @notice is not none
  claim if @filed_papers?.done_at is some(done) { @moored_at is some(moored) and moored <= done }
  claim if @sailed_at is some(sailed) { @has_nothing_after(sailed) }

// That's for the archive, which is only in memory.
pub Ship is Bytes { filed_papers as "reported_cargo" }

pub spec fn Ship.has_nothing_after(self, time: Int) -> Bool {
  is_not_after(@notice?.at, time)
    and is_not_after(@arrival?.at, time)
    and is_not_after(@turn?.at, time)
    and is_not_after(@moored_at, time)
    and is_not_after(@sailed_at, time)
    and if @filed_papers is some(filed) { filed.has_nothing_after(time) }
}

// Whether this is `earlier` with all of its events unchanged, and any new ones dated `time`.
pub spec fn Ship.follows(self, earlier: Ship, time: Int) -> Bool {
  @agent == earlier.agent
    and (@notice == earlier.notice or (earlier.notice is none and is_at(@notice?.at, time)))
    and (@arrival == earlier.arrival or (earlier.arrival is none and is_at(@arrival?.at, time)))
    and (@turn == earlier.turn or (earlier.turn is none and is_at(@turn?.at, time)))
    and (@moored_at == earlier.moored_at or (earlier.moored_at is none and is_at(@moored_at, time)))
    and (@sailed_at == earlier.sailed_at or (earlier.sailed_at is none and is_at(@sailed_at, time)))
    and @papers().follows(earlier.papers(), time)
}

// Whether this is `earlier` with nothing changed but its charter's figures.
pub spec fn Ship.amends(self, earlier: Ship) -> Bool {
  (@agent, @notice, @arrival, @turn)
      == (earlier.agent, earlier.notice, earlier.arrival, earlier.turn)
    and (@moored_at, @sailed_at) == (earlier.moored_at, earlier.sailed_at)
    and @papers().stoppages == earlier.papers().stoppages
    and @papers().done_at == earlier.papers().done_at
    and @papers().charter is not none
}

pub spec fn is_at(event: Time?, time: Int) -> Bool { event is some(at) and at == time }

pub spec fn is_not_after(event: Time?, time: Int) -> Bool {
  if event is some(at) { at <= time } else { true }
}

pub fn Ship.new(agent: Str) -> Ship { Ship { agent } }

pub fn Ship.papers(self) -> read Papers {
  if @filed_papers is some(filed) { filed.value } else { papers.blank }
}

pub fn Ship.needs_berth(self) -> Bool { @turn is none and @sailed_at is none }

// Returns none unless the ship is waiting for a berth, which takes both a notice and an arrival.
pub fn Ship.rank(self) -> Rank? {
  if not @needs_berth() { return none }
  notice = try @notice
  arrival = try @arrival
  (notice.at, arrival.at, arrival.number)
}

pub fn Ship.tender(edit self, notice: Notice) {
  proved require @has_nothing_after(notice.at)

  @check_not_sailed()
  if @notice is not none { fail Refusal.already_tendered }
  @notice = notice
}

pub fn Ship.arrive(edit self, arrival: Arrival) {
  proved require @has_nothing_after(arrival.at)

  @check_not_sailed()
  if @arrival is not none { fail Refusal.already_arrived }
  @arrival = arrival
}

pub fn Ship.give_berth(edit self, turn: Turn) {
  proved require @rank() is not none and @has_nothing_after(turn.at)

  @turn = turn
}

pub fn Ship.moor(edit self, now: Time) {
  proved require @has_nothing_after(now)

  @check_not_sailed()
  if @turn is none { fail Refusal.no_berth }
  if @moored_at is not none { fail Refusal.already_moored }
  @moored_at = now
}

pub fn Ship.agree_charter(edit self, charter: Charter) {
  @check_not_sailed()
  if @notice is none { fail Refusal.no_notice }
  @filed_papers = @papers_after(filed => filed.agree(charter))
}

pub fn Ship.amend_charter(edit self, charter: Charter) {
  @check_not_sailed()
  @filed_papers = @papers_after(filed => filed.amend(charter))
}

pub fn Ship.stop_work(edit self, reason: Name, now: Time) {
  proved require @has_nothing_after(now)

  @check_not_sailed()
  @filed_papers = @papers_after(filed => filed.stop(reason, now))
}

pub fn Ship.resume_work(edit self, now: Time) {
  proved require @has_nothing_after(now)

  @check_not_sailed()
  @filed_papers = @papers_after(filed => filed.resume(now))
}

// The ship keeps its berth until it sails.
pub fn Ship.finish_cargo(edit self, now: Time) {
  proved require @has_nothing_after(now)

  @check_not_sailed()
  if @moored_at is none { fail Refusal.not_moored }
  @filed_papers = @papers_after(filed => filed.finish_cargo(now))
}

// A ship may leave at any stage, which is also how it withdraws from the queue.
pub fn Ship.sail(edit self, now: Time) {
  proved require @has_nothing_after(now)

  @check_not_sailed()
  @sailed_at = now
}

fn Ship.papers_after(self, change: fn(edit Papers) fails Refusal) -> Frozen<Papers> {
  var filed = copy @papers()
  change(edit filed)
  Frozen.of(filed)
}

fn Ship.check_not_sailed(self) {
  if @sailed_at is not none { fail Refusal.already_sailed }
}
