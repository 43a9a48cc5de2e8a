// Finds the crank's position from the times of its wheel's teeth, by comparing each interval with
// the one before it.

part wheel/forgiving, wheel/pace, wheel/rules

import ./angles { Sweep, degree, revolution }
import ./reports { Fault, LossReason, SyncFailure, SyncLoss }
import ./slots { Allowance, Slots }
import ./ticks { Tick }
import ./wheel/ages { Age, Ages, long_ago }
import ./wheel/intervals {
  Period, Span, Window, gap_limit, span_of, stall_time, tooth_limit, window,
}
import ./wheel/laps { Gap, Lap, time_between }
import ./wheel/stretch { Stretch }

pub type Phase = stopped | searching | counting | synced

// What a pulse gives the board to log.
pub type Outcome = nothing | forgiven(Fault) | lost(SyncLoss)

fn Outcome.of(loss: SyncLoss?) -> Outcome {
  if loss is some(found) { :lost(found) } else { :nothing }
}

// The first tooth after the gap is number 0, and the last before it is number `slots - 2`.
pub type ToothNumber = Int where 0 <= it <= 118

// A number of teeth after the last one, or before it if it's negative.
type Step = Int where -3 <= it <= 2

// The teeth on either side of the gap are this many slots apart.
const gap_slots = 2

data Tooth { at: Tick = 0, period: Period = 0 }

pub type Wheel {
  pub readonly slots: Slots,
  pub readonly pitch: Sweep,
  pub readonly allowance: Allowance,
  pub readonly phase: Phase = :stopped,

  // The last tooth's number.
  pub readonly count: ToothNumber = 0,
  pub readonly last_tooth: Tick = 0,

  // This is 0 until there has been an interval, which makes the first one too long.
  pub readonly period: Period = 0,

  // The teeth before the last one, newest first.
  earlier: [Tooth; 3] = [Tooth {}; 3],
  ages: Ages = Ages {},

  // The number of the tooth that `ages.drop` is for.
  last_dropped: Int = 0,

  // The revolution that's under way, and the one before it.
  laps: [Lap; 2] = [Lap {}; 2],

  // The pulses since the wheel last stalled or had sync.
  stretch: Stretch,

  // What each interval so far has looked like, with the forgiven faults put right.
  spans: ProofOnly<List<Span>> = proof_only([]),
}
  claim @pitch * @slots == revolution and @pitch <= 30 * degree
  claim 0 <= @count <= @slots - 2
  claim if @has_gap() { @period > 0 and has_run(@spans, @spans.size, @count) }
  claim every i in 0..3 {
    if @is_synced() or (@has_gap() and i < @count) { @earlier[i].period > 0 }
  }

  // No revolution has more faults than the allowance, and the count that gains sync has none.
  claim @laps[0].faults <= @allowance and @laps[1].faults <= @allowance
  claim if @phase is :counting { @laps[0].faults == 0 }
  claim if @allowance == 0 { @ages.fault == long_ago and @ages.drop == long_ago }

  // Sync means that the latest gap came exactly a wheel's worth of teeth after the one before it.
  claim if @is_synced() { has_run(@spans, @spans.size - @count - 1, @slots - 2) }

  claim @stretch.slots == @slots

pub fn Wheel.new(slots: Slots, allowance: Allowance = 0) -> Wheel {
  claim result.phase is :stopped and result.allowance == allowance

  Wheel { slots, pitch: revolution / slots, allowance, stretch: Stretch(slots) }
}

pub fn Wheel.is_synced(self) -> Bool { @phase is :synced }
fn Wheel.teeth(self) -> Int { @slots - 1 }
pub fn Wheel.is_gap_next(self) -> Bool { @count == @slots - 2 }
fn Wheel.has_gap(self) -> Bool { @phase is :counting | :synced }

// Whether the count may be well ahead of the crank. At a steady speed, a false pulse can only pass
// for a tooth by cutting an interval short. Its error can last until the count is full, and then
// grow by a slot, if a tooth passes for the gap. So can that of a stumble that passed for a dropped
// tooth.
pub fn Wheel.is_in_doubt(self) -> Bool {
  @is_within_a_revolution(min(@ages.short_interval, @ages.drop))
}

fn Wheel.is_within_a_revolution(self, age: Age) -> Bool { age < @teeth() }

// How many slots lie between the last tooth and another. Every pulse asks about the next tooth, and
// sharing `is_gap_next` for that one lets the compiler make the test only once.
inline fn Wheel.slots_to(self, step: Step) -> Int {
  is_across_gap = if step == 1 { @is_gap_next() } else { not (0 <= @count + step < @teeth()) }
  step.abs() + if is_across_gap { gap_slots - 1 } else { 0 }
}

pub fn Wheel.next_sweep(self) -> Sweep { @slots_to(1) * @pitch }

// How far the crank has turned since the tooth with this number.
pub fn Wheel.sweep_since(self, tooth: ToothNumber) -> Int {
  claim result == @angle() - tooth * @pitch + if @count < tooth { revolution } else { 0 }

  (@count - tooth) * @pitch + if @count < tooth { revolution } else { 0 }
}

// The shortest interval that would be too long for the next tooth.
pub fn Wheel.overdue(self) -> Int {
  claim result
    == if @is_gap_next() { (11 * @period).ceil_div(4) } else { (3 * @period).ceil_div(2) }

  if @is_gap_next() { gap_limit(@period) } else { tooth_limit(@period) }
}

pub fn Wheel.rpm(self) -> Int { @rpm_at(@period) }

inline fn Wheel.rpm_at(self, period: Period) -> Int {
  if @is_synced() { 60_000_000 / (period * @slots) } else { 0 }
}

// The microseconds from gap to gap of the last full revolution. It only means something with sync.
pub fn Wheel.last_revolution(self) -> Int { time_between(@laps[1].gap, @laps[0].gap) }

// Takes in a pulse from the sensor, which may be a tooth or show a fault.
pub fn Wheel.on_pulse(edit self, at: Tick) -> Outcome {
  spec passed = ticks.elapsed(old @last_tooth, at)
  spec is_first = old @phase is :stopped or passed >= stall_time

  claim (result is :lost(_)) == ((old self).is_synced() and not @is_synced())
  claim (result is :forgiven(_))
    == ((old self).is_synced() and @is_synced() and not (old self).expects(at))
  claim if result is :forgiven(fault) {
    fault.at == at and (old self).may_forgive() and @has_forgiven(old self, fault)
  } else {
    @last_tooth == at
      and @spans == old @spans + [if is_first { :too_long } else { span_of(passed, old @period) }]
      and (not @has_gap() or @period == if @count == 0 { passed / 2 } else { passed })
  }

  claim if @is_synced() {
    @has_tallied(old self, if result is :forgiven(fault) { fault } else { none })
  }

  claim if (old self).is_timed_from_tooth_zero() {
    @is_timed_from_tooth_zero() and @has_timed_gaps(old self)
  }

  claim if (old self).is_missing_tooth(at) { not @is_synced() }
  claim if (old self).is_synced() and @is_synced() {
    if result is :forgiven(_) {
      0 <= @angle_since(old self) <= 3 * @pitch
    } else {
      @angle_since(old self) == (old self).next_sweep()
    }
  } else if @is_synced() {
    old @phase is :counting and (old self).is_gap_next() and @angle() == 0
  }

  // A search compares each interval with the one before, and starts a count at the first gap.
  claim @phase is not :stopped
  claim if is_first { @phase is :searching and @period == 0 }
  claim if @phase is :searching and not is_first { @period == passed }
  claim if (old self).finds_gap(at) { @phase is :counting and @count == 0 }
  claim if not (old self).has_gap() { not @is_synced() and (@phase is :searching or @count == 0) }

  // A wheel that turns steadily is counted, and gains sync at the end of the count and keeps it.
  claim if (old self).expects(at) {
    if (old self).is_gap_next() {
      @is_synced()
    } else {
      @phase == old @phase and @count == old @count + 1
    }
  }

  // A stretch without sync has each pulse since the wheel last stalled or had sync.
  claim if is_first {
    @pulses_without_sync() == 1
  } else if (old self).is_synced() or @is_synced() {
    @pulses_without_sync() == 0
  } else {
    @pulses_without_sync() == (old self).pulses_without_sync() + 1
  }

  claim if not @is_synced() {
    @stretch.spans
      == if is_first {
        [:too_long]
      } else if (old self).is_synced() {
        []
      } else {
        old @stretch.spans + [span_of(passed, old @period)]
      }
  }

  interval = ticks.elapsed(@last_tooth, at)
  if @phase is :stopped or interval >= stall_time { return @start_afresh(at) }

  if @fault_at(at) is some(fault) {
    if not @has_allowance_for(fault) { return @search(at, interval, :too_many_faults) }
    @forgive(fault)
    return :forgiven(fault)
  }

  span = span_of(interval, @period)
  if not @has_gap() or span != @next_span() or @misses_window(interval) {
    return @search(at, interval, @reason_for(span, interval))
  }

  if not @is_synced() { @stretch.add(span) }
  @count_tooth(Tooth { at, period: interval / @slots_to(1) })
  :nothing
}

fn Wheel.next_span(self) -> Span {
  if @is_gap_next() { :gap } else { :tooth }
}

// Why an interval wasn't the next tooth's. If it has the right span, it missed its window.
fn Wheel.reason_for(self, span: Span, interval: Period) -> LossReason {
  if span == @next_span() {
    return if interval < @slots_to(1) * @period { :early_tooth } else { :late_tooth }
  }

  match span {
    :too_short => :early_tooth
    :tooth => :missed_gap
    :gap => :early_gap
    :too_long => :late_tooth
  }
}

// Takes in the tooth that the count calls for next. The one that ends a full count gains sync.
inline fn Wheel.count_tooth(edit self, tooth: Tooth, is_guessed: Bool = false) {
  proved require @has_gap() and tooth.period > 0 and @looks_like(tooth.at, @next_span())

  if @is_gap_next() {
    gains_sync = not @is_synced()
    @begin_lap(tooth, :synced, is_guessed)
    if gains_sync { @ages.sync = 0 }
  } else {
    @remember(tooth)
    @count += 1
    @spans = proof_only(@spans + [:tooth])
  }
}

// Takes in a pulse that carries no count on. If the wheel had sync, that's lost for this reason.
inline fn Wheel.search(edit self, at: Tick, interval: Period, reason: LossReason) -> Outcome {
  proved require interval == ticks.elapsed(@last_tooth, at)

  loss = @loss(at, reason)
  span = span_of(interval, @period)
  if @is_synced() { @stretch = Stretch(@slots) } else { @stretch.add(span) }

  // An unexpected gap may be the real one, unless it comes straight after another. Then the period
  // is half of what it should be, and halving it again would make every tooth look like a gap.
  follows_gap = @has_gap() and @count == 0
  if span is :gap and not follows_gap {
    @begin_lap(Tooth { at, period: interval / gap_slots }, :counting)
  } else {
    @phase = :searching
    @remember(Tooth { at, period: interval })
    @spans = proof_only(@spans + [span])
  }

  Outcome.of(loss)
}

// Takes in the first pulse of all, or the first after a stall. It has no period to go by.
fn Wheel.start_afresh(edit self, at: Tick) -> Outcome {
  loss = @loss(at, :stalled)
  @phase = :searching
  @remember(Tooth { at, period: 0 })
  @spans = proof_only(@spans + [:too_long])
  @stretch = Stretch(@slots)
  @stretch.add(:too_long)
  Outcome.of(loss)
}

// Takes in tooth 0, which starts a count or ends a full one.
inline fn Wheel.begin_lap(edit self, tooth: Tooth, phase: Phase, is_guessed: Bool = false) {
  proved require tooth.period > 0 and @looks_like(tooth.at, :gap)
  proved require phase is :counting or (phase is :synced and @has_gap() and @is_gap_next())

  @laps = [Lap { gap: Gap { start: @last_tooth, end: tooth.at, is_guessed } }, @laps[0]]
  @remember(tooth)
  @phase = phase
  @count = 0
  @spans = proof_only(@spans + [:gap])
}

// Makes this the last tooth.
inline fn Wheel.remember(edit self, tooth: Tooth) {
  proved require if @has_gap() { tooth.period > 0 }

  @ages.add_tooth()
  if 4 * ticks.elapsed(@last_tooth, tooth.at) <= 3 * @period { @ages.short_interval = 0 }
  @earlier = [Tooth { at: @last_tooth, period: @period }, @earlier[0], @earlier[1]]
  @last_tooth = tooth.at
  @period = tooth.period
}

// The report that's due for the last tooth, if that one made a stretch without sync too long.
pub fn Wheel.sync_failure(self) -> SyncFailure? {
  if @is_synced() { none } else { @stretch.failure(@last_tooth) }
}

// Forgets the last tooth once it's too old, so that the clock can't wrap all the way around and
// make it look recent.
pub fn Wheel.check_for_stall(edit self, now: Tick) -> SyncLoss? {
  claim if ticks.elapsed(@last_tooth, now) >= stall_time {
    @phase is :stopped
  } else {
    identical(self, old self)
  }

  claim (result is not none) == ((old self).is_synced() and not @is_synced())

  if ticks.elapsed(@last_tooth, now) < stall_time { return none }
  loss = @loss(now, :stalled)
  @phase = :stopped
  loss
}

// Abandons a count that's under way, so that it starts again at the next gap.
pub fn Wheel.restart_count(edit self) {
  if @phase is :counting { @phase = :searching }
}

// Only a wheel that has sync can lose it.
fn Wheel.loss(self, at: Tick, reason: LossReason) -> SyncLoss? {
  if @is_synced() { SyncLoss { at, reason, count: @count } } else { none }
}
