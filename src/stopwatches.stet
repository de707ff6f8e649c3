// Stopwatches that all run together, and are each restarted in their own time.
//
// Subtracting two readings of one clock would lose a brief interval late in a long run. So there
// are several dials, and each stretch of time is added to the first one that can hold it in full.
// A watch reads what they've all gained since it started. Few runs need more than two.

import ./time_sum { TimeSum }

// `total` is all the time that's been added to the dial, and `starts` has what that was when each
// watch was last started.
type Dial { total: TimeSum, starts: List<TimeSum> }

// A TimeSum has 106 bits, so it keeps all 53 of a time that's up to this many times smaller.
const reach = F64(1 << 50)

fn Dial.can_hold(self, time: F64) -> Bool {
  @total.value <= time * reach and @total.plus(time).value.is_finite()
}

pub type Stopwatches { size: Size, dials: List<Dial> }

pub fn Stopwatches.new() -> Stopwatches { Stopwatches { size: 0, dials: [] } }

// Starts one more watch. They're numbered from 0.
pub fn Stopwatches.add(edit self) {
  @size += 1
  for edit dial in @dials { dial.starts.push(dial.total) }
}

pub fn Stopwatches.pass(edit self, time: F64) {
  if time == 0.0 { return }

  if @dials.find_where(dial => dial.can_hold(time)) is some(at) {
    @dials[at].total = @dials[at].total.plus(time)
  } else {
    @dials.push(Dial { total: TimeSum.of(time), starts: List.filled(@size, TimeSum.of(0.0)) })
  }
}

pub fn Stopwatches.reading(self, number: Size) -> F64 {
  var time = 0.0
  for dial in @dials { time += dial.total.minus(dial.starts[number]) }
  time
}

// Sets this watch back to 0, and returns what it read.
pub fn Stopwatches.restart(edit self, number: Size) -> F64 {
  time = @reading(number)
  for edit dial in @dials { dial.starts[number] = dial.total }
  time
}
