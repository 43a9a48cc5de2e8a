// Predicts when a coil should charge and fire, supposing that the crank keeps the speed that it had
// at the last tooth. Each delay is in microseconds after that tooth.
//
// That tooth may have been a false pulse, which looks like a sudden gain in speed. So no plan runs
// far ahead of what an earlier, trusted tooth foretold.

import ./angles { Sweep, revolution }
import ./rotor { Lead, latest_spark }
import ./tables { Advance, Dwell }
import ./wheel { Pace, Period, Slots }

pub data Forecast {
  slots: Slots,
  period: Period,

  // The angle to the next tooth, and the delay at which that tooth would be too late to keep sync.
  next_sweep: Sweep,
  overdue: Int,
  advance: Advance,
  dwell: Dwell,

  // If a tooth may have been false, the pace before it and the table's advance at that speed.
  trusted: (Pace, Advance)? = none,
}

// How many microseconds have passed since the last tooth.
pub type Waited = Int where 0 <= it < 1 << 32

// Says when to start charging, which is `waited` if that's now. It's none if the decision should be
// left to the next tooth, since the crank may be stopping, or if no useful spark could come of it.
pub fn Forecast.charge_delay(self, lead: Lead, waited: Waited, longest: Dwell) -> Waited? {
  var start = max(@time_to(lead - @advance) - @dwell, waited)

  // If a charge began any sooner than this, its limit would force an early spark.
  if @soonest_spark(lead) is some(soonest) { start = max(start, soonest - longest) }
  if start >= @overdue { return none }
  if @is_too_late(lead, start) { return none }
  start
}

// Whether a charge that began at this delay would have no useful spark, for want of half its dwell.
pub fn Forecast.is_too_late(self, lead: Lead, start: Waited) -> Bool {
  start + @least_charge() > @time_to(lead + latest_spark)
}

// Says how long a charge should last in all, if it began at the delay `began`, which may be
// negative.
pub fn Forecast.charge_length(self, lead: Lead, began: i32, longest: Dwell) -> Dwell {
  claim result <= longest

  angle = lead - @advance
  var spark = @time_to(angle)
  if @soonest_spark(lead) is some(soonest) { spark = max(spark, soonest) }

  // If a tooth should come before the spark, the spark waits a slot for it. Otherwise a crank
  // that's slowing against compression would get its spark early, and could be kicked backward.
  patience = if angle >= @next_sweep { @period } else { 0 }
  min(max(spark + patience - began, @least_charge()), longest)
}

// Two slots before the spark would be due at the trusted speed. That leaves room for a crank that's
// really speeding up, and leaves the last of the three slots allowed for jitter in the teeth.
fn Forecast.soonest_spark(self, lead: Lead) -> Int? {
  (pace, advance) = try @trusted
  due = (lead - advance) * (pace.period * @slots) / revolution + pace.time_gained
  due - 2 * pace.period
}

// When the crank speeds up, a spark that's slightly late is better than one that's too weak.
fn Forecast.least_charge(self) -> Dwell { (@dwell + 1) >> 1 }

inline fn Forecast.time_to(self, angle: Int) -> Int { angle * (@period * @slots) / revolution }
