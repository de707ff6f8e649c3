// Turns the user's random numbers into a choice of event and a wait.

import random
import ./rate_tree { Weight }

// Supplies random numbers. A random.Rng is one.
pub trait Source {
  // Returns 64 random bits.
  next_bits(edit self) -> u64
}

pub random.Rng is Source {
  fn next_bits(edit self) -> u64 { @next() }
}

// A source whose next ticket can be seen before it's drawn. Looking at a copy of the source
// wouldn't do, since one that uses a port shares its numbers with its copies. So this holds the
// numbers that it has seen, and gives them out first, whatever they're then wanted for.
pub type Lookahead<R: Owned + Source> { source: R, held: Held = :nothing }

type Held = nothing | one(u64) | two(u64, u64)

pub fn Lookahead.new(take source: R) -> Lookahead<R> { Lookahead { source } }

pub Lookahead<R: Owned + Source> is Source {
  fn next_bits(edit self) -> u64 {
    match @held {
      :nothing => @source.next_bits()
      :one(first) => {
        @held = :nothing
        first
      }
      :two(first, second) => {
        @held = :one(second)
        first
      }
    }
  }
}

// Returns the ticket that `draw_ticket` would pick, without using up its numbers.
pub fn Lookahead.peek_ticket(edit self, total: Weight) -> Weight {
  claim @held is :two(one, other) and result == ticket_from(one, other, total)

  first = @next_bits()
  second = @next_bits()
  @held = :two(first, second)
  ticket_from(first, second, total)
}

// Uses up the numbers that `draw_ticket` would, whether or not they've been seen.
pub fn Lookahead.skip_ticket(edit self) {
  claim @holds_nothing()

  _ = @next_bits()
  _ = @next_bits()
}

pub spec fn Lookahead.holds_nothing(self) -> Bool { @held is :nothing }

// The two hold the same count of numbers, which may differ, and will give the same ones after
// those.
pub spec fn Lookahead.differs_only_in_held(self, other: Lookahead<R>) -> Bool {
  identical(@source, other.source) and match (@held, other.held) {
    (:nothing, :nothing) | (:one(_), :one(_)) | (:two(_, _), :two(_, _)) => true
    else => false
  }
}

// Half of a 126-bit number. Two products of these can be added in an i128.
type Half = i128 where 0 <= it < half_range

const half_range: i128 = 1 << 63

// Picks one of the tickets from 0 up to the total. It always takes two numbers, where trying again
// after an uneven draw could go on forever with a poor source. In return, a ticket's chance may be
// off by one in 2^126.
pub fn draw_ticket(edit source: any Source, total: Weight) -> Weight {
  require 0 < total < half_range * half_range

  claim result < total

  first = source.next_bits()
  second = source.next_bits()
  ticket_from(first, second, total)
}

fn ticket_from(first: u64, second: u64, total: Weight) -> Weight {
  fraction_of(total, Half(first >> 1), Half(second >> 1))
}

// Multiplies the total by a fraction of 126 bits, and rounds down.
fn fraction_of(total: Weight, high: Half, low: Half) -> Weight {
  require total < half_range * half_range

  spec whole = half_range * half_range
  claim result * whole <= total * (high * half_range + low) < (result + 1) * whole

  (total_high, total_low) = (total / half_range, total % half_range)
  middle = total_high * low + total_low * high + total_low * low / half_range
  total_high * high + middle / half_range
}

// Picks how long it will be until the next event, from the exponential distribution.
pub fn draw_wait(edit source: any Source, total: Weight) -> F64 {
  require total > 0

  tested claim result > 0.0 and result.is_finite()

  // The half keeps this away from both 0 and 1.
  uniform = (F64(source.next_bits() >> 12) + 0.5) / F64(1 << 52)
  -uniform.ln() / F64(total)
}
