// A reading of the simulation's clock, or of any other sum of times.
//
// Events happen at very different speeds, so a wait of 1e-12 may follow one of 1e6, and a plain F64
// would drop it. An Instant also keeps what was rounded off, so that such waits still add up.

pub type Instant { pub readonly time: F64, rounded_off: F64 }

pub fn Instant.at(time: F64) -> Instant { Instant { time, rounded_off: 0.0 } }

// This is Knuth's two-sum, which finds an addition's exact error. Don't simplify its algebra.
pub fn Instant.after(self, wait: F64) -> Instant {
  sum = @time + wait
  if not sum.is_finite() { return Instant.at(sum) }  // Its error would be NaN.

  added = sum - @time
  error = (@time - (sum - added)) + (wait - added) + @rounded_off
  time = sum + error
  Instant { time, rounded_off: error - (time - sum) }
}

pub fn Instant.since(self, earlier: Instant) -> F64 {
  (@time - earlier.time) + (@rounded_off - earlier.rounded_off)
}

// Even an Instant can round a wait that's brief enough, so its own length is kept beside its end.
pub data Wait { length: F64, end: Instant }
