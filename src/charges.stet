// The demurrage that statements have shown, which no amendment may take back.
import ./laytime
import ./papers { Money }
import ./settlement
import ./ships { Ship, Time }

// A statement's demurrage.
pub data Charge { as_of: Time, seconds: Size, owed: Money }

// Returns none unless the ship's statement would show demurrage.
pub fn shown(ship: Ship, as_of: Time) -> Charge? {
  claim if settlement.settle(ship, as_of)?.balance is some(:demurrage(seconds, owed)) {
    result == Charge { as_of, seconds, owed }
  } else {
    result is none
  }

  charter = try ship.papers().charter
  seconds = laytime.counted_by(ship, as_of) - charter.allowed
  if seconds <= 0 { return none }
  Charge { as_of, seconds, owed: settlement.amount(seconds, charter.demurrage) }
}

// Whether the ship's figures charge at least as much for the same time. That keeps its laytime too.
pub fn Charge.stands(self, ship: Ship) -> Bool {
  shown(ship, @as_of) is some(again) and again.seconds >= @seconds and again.owed >= @owed
}

// ## What's proved

// **Never taken back.** Whatever a ship's figures have become since a statement, if any demurrage
// that it showed stands, then no later one shows less laytime or demurrage.
pub proof fn keeps_what_was_shown(before: Ship, after: Ship, shown_at: Time, now: Time) {
  require laytime.shares_past(before, after, shown_at), shown_at <= now
  require if shown(before, shown_at) is some(charge) { charge.stands(after) }

  claim laytime.statement(after, now).laytime >= laytime.statement(before, shown_at).laytime
  claim if settlement.settle(before, shown_at)?.balance is some(:demurrage(seconds, owed)) {
    settlement.settle(after, now)?.balance is some(:demurrage(later_seconds, later_owed))
      and later_seconds >= seconds
      and later_owed >= owed
  }

  laytime.runs_no_slower(before, after, shown_at)
  laytime.grows_within_gross(after, shown_at, now)
}

// That holds through any number of changes. None of them alters the past,
pub proof fn keeps_sharing_past(before: Ship, after: Ship, shown_at: Time, changed_at: Time) {
  require after.amends(before) or after.follows(before, changed_at), shown_at <= changed_at

  claim laytime.shares_past(before, after, shown_at)
}

// and only an amendment, which the desk checks, can keep a charge from standing.
pub proof fn keeps_standing(charge: Charge, before: Ship, after: Ship, changed_at: Time) {
  require charge.stands(before), after.follows(before, changed_at), charge.as_of <= changed_at

  claim charge.stands(after)

  settlement.keeps_demurrage(before, after, charge.as_of, changed_at, charge.as_of)
}

// **Just those.** Figures under which a statement would show as much demurrage leave it standing.
pub proof fn stands_unless_lessened(charge: Charge, ship: Ship) {
  claim charge.stands(ship)
    == (settlement.settle(ship, charge.as_of)?.balance is some(:demurrage(seconds, owed))
      and seconds >= charge.seconds
      and owed >= charge.owed)
}
