// Who owes what, once a ship's laytime is set against its charter.
import ./laytime
import ./papers { Allowance, DailyRate, Money }
import ./ships { Ship, Time }

// Each case holds the seconds between the laytime and the allowance.
pub type Balance = demurrage(Size, Money) | despatch(Size, Money) | remaining(Size)

pub data Settlement { allowed: Allowance, expired_at: Time?, balance: Balance }

// Returns none for a ship without a charter.
pub fn settle(ship: Ship, now: Time) -> Settlement? {
  claim never panics
  claim terminates

  spec counted = laytime.statement(ship, now).laytime
  claim result?.allowed == ship.papers().charter?.allowed

  // **Balance.** Demurrage is for exactly the laytime beyond the allowance, and despatch is only
  // for finishing cargo within it.
  claim if result is some(settled) and ship.papers().charter is some(agreed) {
    is_done = ship.papers().done_at is not none
    match settled.balance {
      :demurrage(seconds, owed) => seconds > 0
        and counted == agreed.allowed + seconds
        and is_price(owed, seconds, agreed.demurrage)
      :despatch(seconds, earned) => is_done
        and counted + seconds == agreed.allowed
        and is_price(earned, seconds, agreed.despatch)
      :remaining(seconds) => not is_done and counted + seconds == agreed.allowed
    }
  }

  // It expired at the end of the second in which laytime reached the allowance.
  claim if result is some(settled) {
    if settled.expired_at is some(expired) {
      expired <= now
        and laytime.stopwatch(ship, expired - 1) < settled.allowed
        and laytime.stopwatch(ship, expired) == settled.allowed
    } else {
      counted < settled.allowed
    }
  }

  charter = try ship.papers().charter
  allowed = charter.allowed
  used = laytime.statement(ship, now).laytime
  balance: Balance = if used > allowed {
    :demurrage(used - allowed, amount(used - allowed, charter.demurrage))
  } else if ship.papers().done_at is not none {
    :despatch(allowed - used, amount(allowed - used, charter.despatch))
  } else {
    :remaining(allowed - used)
  }

  Settlement { allowed, expired_at: expiry(ship, allowed, now), balance }
}

// When laytime reached the allowance, if it has by `now`. Laytime never falls, so this can bisect.
fn expiry(ship: Ship, allowed: Allowance, now: Time) -> Time? {
  if laytime.counted_by(ship, now) < allowed { return none }

  var short: Time = 0, reached = now
  while reached - short > 1 {
    decreases reached - short
    invariant laytime.stopwatch(ship, short) < allowed <= laytime.stopwatch(ship, reached)

    middle: Time = (short + reached) / 2
    if laytime.counted_by(ship, middle) < allowed { short = middle } else { reached = middle }
  }

  reached
}

pub fn amount(seconds: Size, rate: DailyRate) -> Money {
  proved require seconds <= 253_402_300_799

  claim never panics
  claim is_price(result, seconds, rate)

  rate.mul_div(seconds, 86_400, :half_up) else never
}

expect amount(43_200, 9000.25) == 4500.13
expect amount(432, 1) == 0.01
expect amount(431, 1) == 0
expect amount(253_402_300_799, 9_999_999.99) == 29_328_969_970_555.29

// ## What's proved

// Whether it's the seconds at a daily rate, to the nearest hundredth, with a half going up.
spec fn is_price(price: Money, seconds: Int, rate: Money) -> Bool {
  -43_200 < price.units * 86_400 - seconds * rate.units <= 43_200
}

// **Never taken back.** After any later event, demurrage is no less than a statement has shown.
pub proof fn keeps_demurrage(
  before: Ship,
  after: Ship,
  shown_at: Time,
  changed_at: Time,
  now: Time,
) {
  require after.follows(before, changed_at), shown_at <= changed_at, shown_at <= now

  claim if settle(before, shown_at)?.balance is some(:demurrage(seconds, owed)) {
    settle(after, now)?.balance is some(:demurrage(later_seconds, later_owed))
      and later_seconds >= seconds
      and later_owed >= owed
  }

  laytime.keeps_the_past(before, after, shown_at, changed_at, now)
}

// **Never both.** Once a statement has shown despatch, no later one shows anything else, unless
// the charter is amended.
pub proof fn keeps_despatch(
  before: Ship,
  after: Ship,
  shown_at: Time,
  changed_at: Time,
  now: Time,
) {
  require after.follows(before, changed_at), shown_at <= changed_at, shown_at <= now
  require before.has_nothing_after(shown_at)

  claim if settle(before, shown_at)?.balance is some(:despatch(seconds, earned)) {
    settle(after, now)?.balance == :despatch(seconds, earned)
  }

  laytime.keeps_the_past(before, after, shown_at, changed_at, now)
  if before.papers().done_at is not none {
    laytime.stands_while_nothing_counts(after, shown_at, now)
  }
}
