// Stopwatches that all run together, and are each restarted in their own time.
//
// Subtracting two readings of one clock would lose a brief interval late in a long run. So there
// are several dials, and each stretch of time is added to the first one that can hold it in full.
// A watch reads what they've all gained since it started. Few runs need more than two.

import ./instant { Instant }

// `starts` has what the dial showed when each watch was last started.
type Dial { now: Instant, starts: List<Instant> }

// An Instant has 106 bits, so it keeps all 53 of a time that's up to this many times smaller.
const reach = F64(1 << 50)

fn Dial.can_hold(self, time: F64) -> Bool {
  @now.time <= time * reach and @now.after(time).time.is_finite()
}

pub type Stopwatches { size: Size, dials: List<Dial> }

pub fn Stopwatches.new() -> Stopwatches { Stopwatches { size: 0, dials: [] } }

// Starts one more watch. They're numbered from 0.
pub fn Stopwatches.add(edit self) {
  @size += 1
  for edit dial in @dials { dial.starts.push(dial.now) }
}

pub fn Stopwatches.pass(edit self, time: F64) {
  if time == 0.0 { return }

  if @dials.find_where(dial => dial.can_hold(time)) is some(at) {
    @dials[at].now = @dials[at].now.after(time)
  } else {
    @dials.push(Dial { now: Instant.at(time), starts: List.filled(@size, Instant.at(0.0)) })
  }
}

pub fn Stopwatches.reading(self, number: Size) -> F64 {
  var time = 0.0
  for dial in @dials { time += dial.now.since(dial.starts[number]) }
  time
}

// Sets this watch back to 0, and returns what it read.
pub fn Stopwatches.restart(edit self, number: Size) -> F64 {
  time = @reading(number)
  for edit dial in @dials { dial.starts[number] = dial.now }
  time
}
