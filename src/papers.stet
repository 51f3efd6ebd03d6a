// A ship's papers: its charter, its stoppages and when its cargo was done.
import bytes { Bytes }
import ./refusal { Refusal }
import ./ships { Name, Time, is_at, is_not_after }

// The allowed laytime in seconds, from one to a year.
pub type Allowance = Int where 1 <= it <= 365 * 24 * 3600

pub type Money = Decimal(2)
pub type DailyRate = Money where 0 <= it <= 9_999_999.99

// It covers the whole call, even once it's amended, so it has no date.
pub data Charter { allowed: Allowance, demurrage: DailyRate, despatch: DailyRate }

// One that's never resumed ends when cargo is done or the ship sails.
pub data Stoppage { at: Time, reason: Name, resumed_at: Time? = none }

pub type Papers {
  pub readonly charter: Charter? = none,
  pub readonly stoppages: List<Stoppage> = [],  // oldest first
  pub readonly done_at: Time? = none,
}
  // Stoppages come after the charter and before cargo is done, and one ends before the next begins.
  claim @stoppages.is_empty() or @charter is not none
  claim if @done_at is some(done) { @has_nothing_after(done) }
  claim every stoppage in @stoppages {
    if stoppage.resumed_at is some(resumed) { stoppage.at <= resumed }
  }
  // allow(slow-guard): only the archive reads one, and it only packs a few stoppages.
  claim every later in 0..@stoppages.size {
    every earlier in 0..later {
      @stoppages[earlier].resumed_at is some(resumed) and resumed <= @stoppages[later].at
    }
  }

pub Papers is Bytes

pub spec fn Papers.has_nothing_after(self, time: Int) -> Bool {
  is_not_after(@done_at, time) and every stoppage in @stoppages {
    stoppage.at <= time and is_not_after(stoppage.resumed_at, time)
  }
}

// Whether this is `earlier` with all of its events unchanged, and any new ones dated `time`.
pub spec fn Papers.follows(self, earlier: Papers, time: Int) -> Bool {
  (@charter == earlier.charter or earlier.charter is none)
    and (@done_at == earlier.done_at or (earlier.done_at is none and is_at(@done_at, time)))
    and @stoppages.size >= earlier.stoppages.size
    and every number, stoppage in @stoppages {
      if earlier.stoppages.get(number) is some(was) {
        stoppage.follows(was, time)
      } else {
        stoppage.at == time and stoppage.resumed_at is none
      }
    }
}

spec fn Stoppage.follows(self, earlier: Stoppage, time: Int) -> Bool {
  @at == earlier.at
    and @reason == earlier.reason
    and (@resumed_at == earlier.resumed_at
      or (earlier.resumed_at is none and is_at(@resumed_at, time)))
}

pub const blank = Papers {}

// The stoppage that's going on, unless the ship has sailed.
pub fn Papers.stoppage(self) -> read Stoppage? {
  latest = try @stoppages.last()
  if latest.resumed_at is none and @done_at is none { latest } else { none }
}

pub fn Papers.agree(edit self, charter: Charter) {
  if @charter is not none { fail Refusal.already_chartered }
  @charter = charter
}

pub fn Papers.amend(edit self, charter: Charter) {
  if @charter is none { fail Refusal.no_charter }
  if @charter == charter { fail Refusal.unchanged }
  @charter = charter
}

pub fn Papers.stop(edit self, reason: Name, now: Time) {
  proved require @has_nothing_after(now)

  if @done_at is not none { fail Refusal.already_done }
  if @charter is none { fail Refusal.no_charter }
  if @stoppage() is not none { fail Refusal.already_stopped }
  @stoppages.push(Stoppage { at: now, reason })
}

pub fn Papers.resume(edit self, now: Time) {
  proved require @has_nothing_after(now)

  if @stoppage() is none { fail Refusal.not_stopped }
  @stoppages[@stoppages.size - 1].resumed_at = now
}

pub fn Papers.finish_cargo(edit self, now: Time) {
  proved require @has_nothing_after(now)

  if @done_at is not none { fail Refusal.already_done }
  @done_at = now
}
