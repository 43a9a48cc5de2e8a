// Judges the time between two pulses by the crank's period.

// After this many microseconds without a tooth, the engine has stopped.
pub const stall_time = 500_000

// The microseconds that the crank takes to turn by one slot.
pub type Period = Int where 0 <= it < stall_time

// What an interval looks like, while faults aren't being forgiven.
pub type Span = too_short | tooth | gap | too_long

// A gap's upper limit leaves room for a cranking engine to slow down, but stays under the three
// periods that a gap and a dropped tooth would take together.
pub fn span_of(interval: Period, period: Period) -> Span {
  claim (result is :tooth) == (period <= 2 * interval < 3 * period)
  claim (result is :gap) == (6 * period <= 4 * interval < 11 * period)

  if 2 * interval < period { return :too_short }
  if interval < tooth_limit(period) { return :tooth }
  if interval < gap_limit(period) { :gap } else { :too_long }
}

pub fn tooth_limit(period: Period) -> Int { (3 * period + 1) >> 1 }
pub fn gap_limit(period: Period) -> Int { (11 * period + 3) >> 2 }

// While faults are forgiven, these are the hundredths of a period in which a tooth has to come. The
// first two just take in a period that changes by a tenth at every slot. If they began any sooner,
// a false pulse that passed for a tooth could move a spark by over two slots of a fine wheel. So
// the room that a twin needs as it fires is only for a crank that may be surging.
pub table Window | from: Int | up_to: Int {
  one_slot       | 85        | 116
  two_slots      | 171       | 232
  three_slots    | 275       | 350
  surging        | 78        | 116
}

pub fn Window.fits(self, interval: Size, period: Period) -> Bool {
  @from * period <= 100 * interval < @up_to * period
}
