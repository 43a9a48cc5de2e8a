// Arithmetic on the board's clock, which counts microseconds in 32 bits and so wraps about every 72
// minutes. The driver never compares two ticks directly, and does all of its sums on them here.

pub type Tick = u32

// The time from one tick to a later one.
pub fn elapsed(from: Tick, to: Tick) -> Int {
  claim 0 <= result < 1 << 32

  Int(to -% from)
}

// The time from one tick to another that may be earlier, in which case it's negative.
pub fn offset(from: Tick, to: Tick) -> Int {
  claim -(1 << 31) <= result < 1 << 31

  Int(i32.wrap(to -% from))
}

pub fn later(from: Tick, micros: Int) -> Tick { from +% u32.wrap(micros) }

// `start` and `end` are true times, which don't wrap. The clock shows only their low bits.
pub proof fn wrapping_changes_no_interval(start: Int, end: Int) {
  require 0 <= start, 0 <= end

  spec from = u32.wrap(start)
  spec to = u32.wrap(end)

  claim if 0 <= end - start < 1 << 32 { elapsed(from, to) == end - start }
  claim if -(1 << 31) <= end - start < 1 << 31 { offset(from, to) == end - start }
  claim later(from, end - start) == to
}
