// The replies, and their text.
import time
import ./access { Caller }
import ./harbour { Harbour }
import ./laytime
import ./protocol { Request }
import ./refusal { Refusal }
import ./settlement { Settlement }
import ./ships { Name, Ship, Time }

// After `down`, a change may or may not have been made, or a statement counted as shown.
pub type Reply = ok(Text) | refused(Refusal) | down

// Writes the reply as it's sent. A long one goes in pieces, so that it isn't copied whole.
pub fn Reply.write<E>(self, piece_size: Size, put: fn([u8]) fails E) fails E {
  require piece_size > 0

  (word, text): (Str, Str) = match self {
    :ok(text) => ("OK", text)
    :refused(refusal) => ("ERR", refusal.name)
    :down => ("ERR", "down")
  }

  if text.size <= piece_size { return put("{word} {text}\n") }

  put("{word} ")
  for piece in text.bytes.chunks(piece_size) { put(piece) }
  put("\n")
}

// The text of every OK reply. For a change, `state` is the harbour once it has been made.
pub fn answer(state: Harbour, names: [Name], caller: Caller, request: Request, as_of: Time) -> Text
    fails Refusal {
  match request {
    :change(:report(name, _)) | :status(name) | :wait(name, _) =>
      status(state, state.ship(caller, name))
    :statement(name) => statement(state.ship(caller, name), as_of)
    :change(:release(berth) | :close(berth)) => {
      caller.check_is_office()
      berth_use(state, berth)
    }
    :queue => {
      caller.check_is_office()
      queue(state)
    }
    :berths => {
      caller.check_is_office()
      berths(state, names)
    }
    :clock(_) => {
      caller.check_is_office()
      "trusted"
    }
  }
}

fn status(state: Harbour, ship: Ship) -> Text {
  if ship.sailed_at is not none { return "sailed" }
  if ship.papers().done_at is not none { return "{place(state, ship)} done" }
  if ship.papers().stoppage() is some(stoppage) {
    return "{place(state, ship)} stopped {stoppage.reason}"
  }

  place(state, ship)
}

fn place(state: Harbour, ship: Ship) -> Text {
  if ship.turn is some(turn) {
    return if ship.moored_at is none { "shifting {turn.berth}" } else { "moored {turn.berth}" }
  }

  if ship.rank() is some(rank) { return "waiting {state.position(rank)}" }
  if ship.arrival is none { "expected" } else { "arrived" }
}

fn berth_use(state: Harbour, berth: Name) -> Text {
  if state.holder(berth) is some(ship) { return "held {ship}" }
  if state.free_berths.has(berth) { "free" } else { "closed" }
}

fn berths(state: Harbour, names: [Name]) -> Text {
  listing(names.map(berth => "{berth} {berth_use(state, berth)}"))
}

// A full queue takes megabytes, so its text is written once, into just the room that it needs.
fn queue(state: Harbour) -> Text {
  var text = "{state.in_port.count((_, ship) => ship.rank() is not none)}"
  text.reserve(queue_size(state))
  state.each_in_queue((name, ship, (accepted, arrived, _)) => {
    text.add("\n{name} {timestamp(accepted)} {timestamp(arrived)} {ship.agent}")
  })

  text
}

// The size of QUEUE's lines, if every ship in port were waiting.
pub fn queue_size(state: Harbour) -> Size {
  var size: Size = 0
  for name, ship in state.in_port {
    // Two timestamps, three spaces and a line break come to 44 bytes.
    size = size.plus_capped(name.size).plus_capped(ship.agent.size).plus_capped(44)
  }

  size
}

fn statement(ship: Ship, now: Time) -> Text {
  sheet = laytime.statement(ship, now)
  var lines: List<Text> = ["as_of {timestamp(now)}"]
  if ship.notice is some(notice) {
    ends = Moment.from_seconds(notice.at + notice.period)
    lines.push("notice {notice.terms.name} {timestamp(notice.at)} {moment_text(ends)}")
  }

  for line in sheet.stages {
    if line.from == line.to { continue }
    lines.push("{line.stage.name} {span(line.from, line.to)} {line.counted}")
  }

  for stoppage in laytime.stoppage_lines(ship, now) {
    if stoppage.from == stoppage.to { continue }
    lines.push("stoppage {span(stoppage.from, stoppage.to)} {stoppage.excepted} {stoppage.reason}")
  }

  if ship.papers().done_at is some(done) { lines.push("done {timestamp(done)}") }
  lines.push("laytime {sheet.laytime}")
  if settlement.settle(ship, now) is some(settled) { lines.append(settlement_lines(settled)) }
  listing(lines)
}

fn settlement_lines(settled: Settlement) -> List<Text> {
  var lines: List<Text> = ["allowed {settled.allowed}"]
  if settled.expired_at is some(expired) { lines.push("expired {timestamp(expired)}") }
  lines.push(match settled.balance {
    :demurrage(seconds, amount) => "demurrage {seconds} {amount}"
    :despatch(seconds, amount) => "despatch {seconds} {amount}"
    :remaining(seconds) => "remaining {seconds}"
  })

  lines
}

fn listing(lines: [Text]) -> Text {
  var text = "{lines.size}"
  for line in lines { text.add("\n{line}") }
  text
}

fn span(from: Time, to: Time) -> Text { "{timestamp(from)} {timestamp(to)} {to - from}" }

fn timestamp(at: Time) -> Text { moment_text(Moment.from_seconds(at)) }

fn moment_text(at: Moment) -> Text { "{time.Timestamp.of(at)}" }
