// Predicts when a coil should charge and fire, supposing that the crank keeps the speed that it had
// at the last tooth. Each delay is in microseconds after that tooth.
//
// That tooth may have been a false pulse, which looks like a sudden gain in speed. So no plan runs
// far ahead of what an earlier, trusted tooth foretold.

import ./angles { Sweep, degree, revolution }
import ./rotor { Lead, latest_spark }
import ./slots { Slots }
import ./tables { Advance, Dwell }
import ./wheel { Pace, Wheel }
import ./wheel/intervals { Period }

pub data Forecast {
  slots: Slots,
  period: Period,

  // The angle to the next tooth.
  next_sweep: Sweep,

  // The delay at which that tooth is known to be too late to keep sync. Until then, it may have
  // come in time and be waiting for its interrupt.
  overdue: Int,
  advance: Advance,
  dwell: Dwell,

  // If a tooth may have been false, the pace before it and the table's advance at that speed.
  trusted: (Pace, Advance)? = none,
}

// How many microseconds have passed since the last tooth.
pub type Waited = Int where 0 <= it < 1 << 32

// Says when to start charging, which is `waited` if that's now. It's none if the decision should be
// left to the next tooth, since the crank may be stopping, or if no useful spark could come of it.
pub fn Forecast.charge_delay(self, lead: Lead, waited: Waited, longest: Dwell) -> Waited? {
  claim if result is some(start) { start >= waited and @may_charge(lead, start, longest) }

  // No chance to charge is passed over.
  claim every delay: Int {
    if delay >= waited and @should_charge(lead, delay, longest) {
      result is some(start) and start <= delay
    }
  }

  // A charge that isn't due before the next tooth is left to that tooth. If the tooth is late, the
  // crank is behind this forecast, and the limit would end the charge in an early spark.
  if @time_to(lead - @advance - @next_sweep) >= @dwell { return none }

  var start = max(@time_to(lead - @advance) - @dwell, waited)

  // If a charge began any sooner than this, its limit would force an early spark.
  if @soonest_spark(lead) is some(soonest) { start = max(start, soonest - longest) }
  if start >= @overdue { return none }
  if @is_too_late(lead, start) { return none }
  start
}

// Whether a charge that began at this delay would have no useful spark, for want of half its dwell.
pub fn Forecast.is_too_late(self, lead: Lead, start: Waited) -> Bool {
  claim result == not @has_time(lead, start)

  start + @least_charge() > @time_to(lead + latest_spark)
}

// Says how long a charge should last in all, if it began at the delay `began`, which may be
// negative.
pub fn Forecast.charge_length(self, lead: Lead, began: i32, longest: Dwell) -> Dwell {
  claim result <= longest
  claim @may_fire(lead, began, result, longest)
  claim result == 1 or not @should_fire(lead, began, result - 1)

  angle = lead - @advance
  var spark = @time_to(angle)
  if @soonest_spark(lead) is some(soonest) { spark = max(spark, soonest) }

  // If a tooth should come before the spark, the spark waits a slot for it. Otherwise a crank
  // that's slowing against compression would get its spark early, and could be kicked backward.
  patience = if angle >= @next_sweep { @period } else { 0 }
  min(max(spark + patience - began, @least_charge()), longest)
}

// Two slots before the spark would be due at the trusted speed. That leaves room for a crank that's
// really speeding up, and leaves the last of the three slots allowed for jitter in the teeth.
fn Forecast.soonest_spark(self, lead: Lead) -> Int? {
  (pace, advance) = try @trusted
  due = (lead - advance) * (pace.period * @slots) / revolution + pace.time_gained
  due - 2 * pace.period
}

// When the crank speeds up, a spark that's slightly late is better than one that's too weak.
fn Forecast.least_charge(self) -> Dwell { (@dwell + 1) >> 1 }

inline fn Forecast.time_to(self, angle: Int) -> Int { angle * (@period * @slots) / revolution }

// The rest is README.md's rules, for claims. They take their own numbers and do their own sums, so
// that a slip in the code above can't change them too. The code rounds, so each `may_` allows a
// microsecond more than its `should_`.

// Whether it was made from the wheel as it is now, on a board that may handle a tooth this late.
pub spec fn Forecast.is_for(self, wheel: Wheel, latency: Int) -> Bool {
  @slots == wheel.slots
    and @period == wheel.period
    and @next_sweep == wheel.next_sweep()
    and @overdue == wheel.overdue() + latency
    and @trusted.map(((pace, _)) => pace) == wheel.trusted_pace()
}

// Whether a crank that keeps this period has turned by the angle after the delay.
spec fn Forecast.has_turned(self, angle: Int, delay: Int, period: Int) -> Bool {
  delay * revolution >= angle * (period * @slots)
}

// Whether a spark at this delay is no more than two slots ahead of the trusted pace.
spec fn Forecast.keeps_pace(self, lead: Int, delay: Int) -> Bool {
  (pace, advance) = @trusted else return true
  @has_turned(lead - advance, delay - pace.time_gained + 2 * pace.period, pace.period)
}

// Whether a charge that starts at this delay has half its dwell by 20 degrees after top dead
// center.
pub spec fn Forecast.has_time(self, lead: Int, start: Int) -> Bool {
  (start + @dwell.ceil_div(2)) * revolution <= (lead + 20 * degree) * (@period * @slots)
}

// Whether the spark is less than a dwell beyond the next tooth.
pub spec fn Forecast.is_in_reach(self, lead: Int) -> Bool {
  (lead - @advance - @next_sweep) * (@period * @slots) < @dwell * revolution
}

// Whether the spark is in reach and at most a dwell away, and the limit wouldn't force it ahead of
// the trusted pace.
spec fn Forecast.is_charge_due(self, lead: Int, start: Int, longest: Int) -> Bool {
  @is_in_reach(lead)
    and @has_turned(lead - @advance, start + @dwell, @period)
    and @keeps_pace(lead, start + longest)
}

pub spec fn Forecast.should_charge(self, lead: Int, start: Int, longest: Int) -> Bool {
  @is_charge_due(lead, start, longest) and @has_time(lead, start) and start < @overdue
}

pub spec fn Forecast.may_charge(self, lead: Int, start: Int, longest: Int) -> Bool {
  @is_charge_due(lead, start + 1, longest) and @has_time(lead, start) and start < @overdue
}

// Whether the crank has reached the table's angle, and any tooth that should have come first is a
// slot late.
spec fn Forecast.is_spark_due(self, lead: Int, delay: Int) -> Bool {
  patience = if lead - @advance >= @next_sweep { @period } else { 0 }
  @has_turned(lead - @advance, delay - patience, @period) and @keeps_pace(lead, delay - patience)
}

pub spec fn Forecast.should_fire(self, lead: Int, began: Int, length: Int) -> Bool {
  2 * length >= @dwell and @is_spark_due(lead, began + length)
}

pub spec fn Forecast.may_fire(self, lead: Int, began: Int, length: Int, longest: Int) -> Bool {
  length >= longest or (2 * length >= @dwell and @is_spark_due(lead, began + length + 1))
}
