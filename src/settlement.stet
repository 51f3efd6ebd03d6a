// Who owes what, once a ship's laytime is set against its charter.
import ./cargo { Allowance, DailyRate, Money }
import ./laytime
import ./ships { Ship, Time }

// Each case holds the seconds between the laytime and the allowance.
pub type Balance = demurrage(Size, Money) | despatch(Size, Money) | remaining(Size)

pub data Settlement { allowed: Allowance, expired_at: Time?, balance: Balance }

// Returns none for a ship without a charter.
pub fn settle(ship: Ship, now: Time) -> Settlement? {
  charter = try ship.cargo().charter
  allowed = charter.allowed
  used = laytime.statement(ship, now).laytime
  balance: Balance = if used > allowed {
    :demurrage(used - allowed, amount(used - allowed, charter.demurrage))
  } else if ship.cargo().done_at is not none {
    :despatch(allowed - used, amount(allowed - used, charter.despatch))
  } else {
    :remaining(allowed - used)
  }

  Settlement { allowed, expired_at: expiry(ship, allowed, now), balance }
}

// When laytime reached the allowance, if it has by `now`. Laytime never falls, so this can bisect.
fn expiry(ship: Ship, allowed: Allowance, now: Time) -> Time? {
  if laytime.counted_by(ship, now) < allowed { return none }

  var short: Time = 0, reached = now
  while reached - short > 1 {
    middle: Time = (short + reached) / 2
    if laytime.counted_by(ship, middle) < allowed { short = middle } else { reached = middle }
  }

  reached
}

fn amount(seconds: Size, rate: DailyRate) -> Money {
  rate.mul_div(seconds, 86_400, :half_up) else panic("10,000 years at the highest rate fit")
}

expect amount(43_200, 9000.25) == 4500.13
expect amount(432, 1) == 0.01
expect amount(431, 1) == 0
expect amount(253_402_300_799, 9_999_999.99) == 29_328_969_970_555.29
