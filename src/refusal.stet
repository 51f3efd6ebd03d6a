// Why a request was refused. The client is sent `ERR` and the case's name, and nothing has changed.
pub type Refusal =
  | agents_only  // the office can't make this report for a ship
  | not_yours    // the ship is another agent's
  | unknown_ship
  | already_tendered
  | already_arrived
