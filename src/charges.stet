// The demurrage that statements have shown, which no amendment may take back.
import ./cargo { Money }
import ./laytime
import ./settlement
import ./ships { Ship, Time }

// A statement's demurrage.
pub data Charge { as_of: Time, seconds: Size, owed: Money }

// Returns none unless the ship's statement would show demurrage.
pub fn shown(ship: Ship, as_of: Time) -> Charge? {
  charter = try ship.cargo().charter
  seconds = laytime.counted_by(ship, as_of) - charter.allowed
  if seconds <= 0 { return none }
  Charge { as_of, seconds, owed: settlement.amount(seconds, charter.demurrage) }
}

// Whether the ship's figures charge at least as much for the same time. That keeps its laytime too.
pub fn Charge.stands(self, ship: Ship) -> Bool {
  shown(ship, @as_of) is some(again) and again.seconds >= @seconds and again.owed >= @owed
}
