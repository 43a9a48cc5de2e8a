// Tells a false pulse or a dropped tooth from a sound one, and puts the count right.

part of wheel

// The microseconds of a revolution at 400 rpm. A slower crank lurches too much to tell a fault by.
const slowest_to_forgive = 150_000

fn Wheel.is_forgiving(self) -> Bool {
  @allowance > 0 and @is_synced() and @last_revolution() <= slowest_to_forgive and @is_fast(@period)
}

fn Wheel.is_fast(self, period: Period) -> Bool { period * @slots <= slowest_to_forgive }

// The fault that a pulse shows, if it's one that the allowance is for. Any other pulse is a tooth,
// or loses sync, as it would with no allowance.
fn Wheel.fault_at(self, at: Tick) -> Fault? {
  // Nearly every pulse leaves here, so the cheapest test comes first.
  interval = ticks.elapsed(@last_tooth, at)
  if @allowance == 0 or @window_to(1).fits(interval, @period) or not @is_forgiving() { return none }

  after_next = @window_to(2)
  if after_next.fits(interval, @period) and @may_drop_tooth() {
    return Fault { kind: :dropped_tooth, at, tooth: @next_count() }
  }

  if 100 * interval >= after_next.from * @period { return none }

  // Only a pulse where the missing tooth would be can show that the count is wrong.
  to_missing_tooth = (@slots - 1 - @count) * @period
  if -@period <= 2 * (interval - to_missing_tooth) < @period { return none }
  Fault { kind: :false_pulse, at, tooth: if @is_nearer(at) { @previous_count() } else { @count } }
}

inline fn Wheel.window_to(self, step: Step) -> Window { window(@slots_to(step), @may_surge()) }

// A crank gains speed sharply only if it's slow, or has already begun to.
fn Wheel.may_surge(self) -> Bool {
  not @is_fast(@period) or 20 * @period <= 19 * @earlier[0].period
}

fn Wheel.may_drop_tooth(self) -> Bool {
  // If a false pulse has cut the period short, every real tooth looks as though it follows a
  // dropped one. Counting those would put the count further ahead than the rotor leaves room for.
  if @is_within_a_revolution(@ages.short_interval) { return false }

  // A count that takes a chipped tooth for the gap takes the gap for a dropped tooth, and forgiving
  // that would keep it wrong for good. So a hole is only forgiven where the last one was, or once
  // two revolutions in sync have shown that the wheel has none but the gap.
  //
  // This hole is one tooth after the last pulse, and the last hole was one before the pulse that
  // showed it.
  (since_sync, since_hole) = (Int(@ages.sync) + 1, Int(@ages.drop) + 2)
  since_sync >= 2 * @teeth() and (since_hole >= 2 * @teeth() or @next_count() == @last_dropped)
}

// Whether a pulse could be the last tooth, and is nearer to its expected time than the pulse that
// was taken for it.
//
// It gets no room for a surge. That room is there to keep sync, which the first pulse has already
// done. A second that needed it would move the tooth by less than 0.07 of a period.
fn Wheel.is_nearer(self, at: Tick) -> Bool {
  before = @earlier[0]
  due = @slots_to(-1) * before.period
  first = ticks.elapsed(before.at, @last_tooth)
  second = ticks.elapsed(before.at, at)
  @is_fast(before.period)
    and window(@slots_to(-1), may_surge: false).fits(second, before.period)
    and (second - due).abs() < due - first
}

// Which of `laps` a fault counts against. A false pulse at the end of the gap can pass for tooth 0,
// and only show once the next revolution has begun.
fn Wheel.lap_of(self, fault: Fault) -> Int {
  if fault.kind is :false_pulse and fault.tooth > @count { 1 } else { 0 }
}

fn Wheel.has_allowance_for(self, fault: Fault) -> Bool { @laps[@lap_of(fault)].faults < @allowance }

// Counts a fault against the allowance, and puts the count right.
inline fn Wheel.forgive(edit self, fault: Fault) {
  proved require @fault_at(fault.at) == fault and @has_allowance_for(fault)

  @laps[@lap_of(fault)].faults += 1
  match fault.kind {
    :false_pulse => if @is_nearer(fault.at) { @move_last_tooth(fault.at) }
    :dropped_tooth => @count_dropped_tooth(fault.at)
  }

  @ages.fault = 0
}

// Counts the next tooth as though it had come on time, and then the one after it, which came at
// `at`. That one's period is the mean since the last tooth that really came.
fn Wheel.count_dropped_tooth(edit self, at: Tick) {
  proved require @is_forgiving() and @window_to(2).fits(ticks.elapsed(@last_tooth, at), @period)

  dropped = Tooth { at: ticks.later(@last_tooth, @slots_to(1) * @period), period: @period }
  sensed = Tooth { at, period: ticks.elapsed(@last_tooth, at) / @slots_to(2) }
  @last_dropped = @next_count()
  @count_tooth(dropped, is_guessed: true)
  @count_tooth(sensed)
  @ages.drop = 0
}

// Takes a pulse for the last tooth, in place of the one that was.
fn Wheel.move_last_tooth(edit self, at: Tick) {
  proved require @is_synced() and @is_nearer(at)

  interval = ticks.elapsed(@earlier[0].at, at)
  @period = interval / @slots_to(-1)
  @last_tooth = at
  if @count == 0 { @laps[0].gap.end = at }
}

// Whether an interval loses sync, though it has the span of the next tooth's. A forgiven fault was
// a guess. A crank that then slows to under 400 rpm still has to keep to the windows, or noise and
// lurches could add to a wrong count, or put off the gap that shows it.
fn Wheel.misses_window(self, interval: Period) -> Bool {
  @is_within_a_revolution(@ages.fault)
    and @is_synced()
    and not @window_to(1).fits(interval, @period)
}

fn Wheel.next_count(self) -> Int {
  if @is_gap_next() { 0 } else { @count + 1 }
}

fn Wheel.previous_count(self) -> Int {
  if @count == 0 { @slots - 2 } else { @count - 1 }
}
