// Judges the time between two pulses by the crank's period.

// After this many microseconds without a tooth, the engine has stopped.
pub const stall_time = 500_000

// The microseconds that the crank takes to turn by one slot.
pub type Period = Int where 0 <= it < stall_time

// What an interval looks like, while faults aren't being forgiven.
pub type Span = too_short | tooth | gap | too_long

// A gap's upper limit leaves room for a cranking engine to slow down, but stays under the three
// periods that a gap and a dropped tooth would take together.
pub fn span_of(interval: Period, period: Period) -> Span {
  claim (result is :tooth) == (period <= 2 * interval < 3 * period)
  claim (result is :gap) == (6 * period <= 4 * interval < 11 * period)

  if 2 * interval < period { return :too_short }
  if interval < tooth_limit(period) { return :tooth }
  if interval < gap_limit(period) { :gap } else { :too_long }
}

pub fn tooth_limit(period: Period) -> Int { (3 * period + 1) >> 1 }
pub fn gap_limit(period: Period) -> Int { (11 * period + 3) >> 2 }

// Of a period.
pub type Hundredths = Int where 0 <= it <= 400

// When a tooth has to come, while faults are forgiven.
pub data Window { from: Hundredths, up_to: Hundredths }

// The window of a tooth that's this many slots away. Those for one and two slots just take in a
// period that changes by a tenth at every slot. If they began any sooner, a false pulse that passed
// for a tooth could move a spark by over two slots of a fine wheel. So the room that a twin needs
// as it fires is only for a crank that may be surging.
pub table window(slots: Int, may_surge: Bool) -> Window {
  1 | false => Window { from: 85, up_to: 116 }
  1 | true  => Window { from: 78, up_to: 116 }
  2 | _     => Window { from: 171, up_to: 232 }
  _ | _     => Window { from: 275, up_to: 350 }
}

pub fn Window.fits(self, interval: Size, period: Period) -> Bool {
  @from * period <= 100 * interval < @up_to * period
}
