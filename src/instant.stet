// Moments on a simulation's clock, and the waits between them.

import ./time_sum { TimeSum }

// A moment, which is kept more finely than the clock shows it. So two may have the same `time`.
pub type Instant { since_start: TimeSum }

pub fn Instant.at(time: F64) -> Instant { Instant { since_start: TimeSum.of(time) } }

// What the clock shows at this moment, which is rounded.
pub fn Instant.time(self) -> F64 { @since_start.value }

pub fn Instant.after(self, wait: F64) -> Instant {
  Instant { since_start: @since_start.plus(wait) }
}

pub fn Instant.since(self, earlier: Instant) -> F64 { @since_start.minus(earlier.since_start) }

// Even an Instant can round a wait that's brief enough, so its own length is kept beside its end.
pub data Wait { length: F64, end: Instant }
