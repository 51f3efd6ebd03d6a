// What has been reported about the work on a ship's cargo.
import ./refusal { Refusal }
import ./ships { Time, is_at, is_not_after }

pub type Cargo { pub readonly done_at: Time? = none }

pub spec fn Cargo.has_nothing_after(self, time: Int) -> Bool { is_not_after(@done_at, time) }

// Whether this is `earlier` with all of its events unchanged, and any new ones dated `time`.
pub spec fn Cargo.follows(self, earlier: Cargo, time: Int) -> Bool {
  @done_at == earlier.done_at or (earlier.done_at is none and is_at(@done_at, time))
}

pub const unreported = Cargo {}

pub fn Cargo.finish(edit self, now: Time) {
  if @done_at is not none { fail Refusal.already_done }
  @done_at = now
}
