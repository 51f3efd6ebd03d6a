// The text of the replies, without their last newline.
import ./harbour { Harbour }
import ./ships { Name, Ship }

pub fn status(state: Harbour, ship: Ship) -> Text {
  if ship.sailed_at is not none { return "OK sailed" }
  if ship.turn is some(turn) {
    return if ship.moored_at is none {
      "OK shifting {turn.berth}"
    } else {
      "OK moored {turn.berth}"
    }
  }

  if ship.rank() is some(rank) { return "OK waiting {state.position(rank)}" }
  if ship.arrival is none { "OK expected" } else { "OK arrived" }
}

pub fn berth_use(state: Harbour, berth: Name) -> Text {
  if state.holder(berth) is some(ship) { return "held {ship}" }
  if state.free_berths.has(berth) { "free" } else { "closed" }
}
