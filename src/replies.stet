// The text of the replies, without their last newline.
import ./harbour { Harbour }
import ./ships { Ship }

pub fn status(state: Harbour, ship: Ship) -> Text {
  if ship.rank() is some(rank) { return "OK waiting {state.position(rank)}" }
  if ship.arrival is none { "OK expected" } else { "OK arrived" }
}
