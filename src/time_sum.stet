// Adds up stretches of time without losing the brief ones.
//
// Events happen at very different speeds, so a wait of 1e-12 may follow one of 1e6, and a plain F64
// would drop it. A TimeSum also keeps what was rounded off, so that such waits still add up.

pub type TimeSum { pub readonly value: F64, rounded_off: F64 }

pub fn TimeSum.of(time: F64) -> TimeSum { TimeSum { value: time, rounded_off: 0.0 } }

// This is Knuth's two-sum, which finds an addition's exact error. Don't simplify its algebra.
pub fn TimeSum.plus(self, time: F64) -> TimeSum {
  sum = @value + time
  if not sum.is_finite() { return TimeSum.of(sum) }  // Its error would be NaN.

  added = sum - @value
  error = (@value - (sum - added)) + (time - added) + @rounded_off
  value = sum + error
  TimeSum { value, rounded_off: error - (value - sum) }
}

// The large parts go first, so that they cancel before the small ones are added.
pub fn TimeSum.minus(self, other: TimeSum) -> F64 {
  (@value - other.value) + (@rounded_off - other.rounded_off)
}
