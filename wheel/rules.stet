// The wheel's rules, for claims. They take their own numbers and do their own sums, so that a slip
// in the code can't change them too.

part of wheel

// Whether the spans before `end` finish with a gap and then just this many ordinary teeth.
spec fn has_run(spans: [Span], end: Int, teeth: Int) -> Bool {
  0 <= teeth < end <= spans.size
    and spans[end - teeth - 1] is :gap
    and every i in end - teeth..end { spans[i] is :tooth }
}

// Where the last tooth is on the wheel.
pub spec fn Wheel.angle(self) -> Int { @count * @pitch }

// How far the count has turned since the wheel was `before`.
pub spec fn Wheel.angle_since(self, before: Wheel) -> Int {
  @angle() - before.angle() + if @angle() < before.angle() { revolution } else { 0 }
}

pub spec fn Wheel.tooth_after(self, tooth: Int) -> Int {
  if tooth == @slots - 2 { 0 } else { tooth + 1 }
}

// Whether the interval from the last tooth to a pulse at this time has this span.
spec fn Wheel.looks_like(self, at: Tick, span: Span) -> Bool {
  passed = ticks.elapsed(@last_tooth, at)
  passed < stall_time and span_of(passed, @period) == span
}

// Whether a wheel that's searching is right to take a pulse at this time for the end of the gap.
pub spec fn Wheel.finds_gap(self, at: Tick) -> Bool {
  passed = ticks.elapsed(@last_tooth, at)
  @phase is :searching and passed < stall_time and 6 * @period <= 4 * passed < 11 * @period
}

// Whether a wheel that's counting or synced is right to take a pulse at this time for its next
// tooth.
pub spec fn Wheel.expects(self, at: Tick) -> Bool {
  opaque
  passed = ticks.elapsed(@last_tooth, at)
  fits = if @may_forgive() or (@allowance > 0 and @is_synced() and @ages.fault < @slots - 1) {
    may_surge = 400 * @period * @slots > 60_000_000 or 100 * @period <= 95 * @earlier[0].period
    soonest = if may_surge { 78 } else { 85 }
    (from, up_to) = if @is_gap_next() { (171, 232) } else { (soonest, 116) }
    from * @period <= 100 * passed < up_to * @period
  } else if @is_gap_next() {
    6 * @period <= 4 * passed < 11 * @period
  } else {
    @period <= 2 * passed < 3 * @period
  }

  @has_gap() and passed < stall_time and fits
}

pub spec fn Wheel.pulses_without_sync(self) -> Int {
  if @is_synced() { 0 } else { @stretch.spans.size }
}

pub spec fn Wheel.has_counted(self, teeth: Int?) -> Bool { @stretch.has_counted(teeth) }

// Whether it has an allowance and sync, and its last revolution and period both show 400 rpm.
pub spec fn Wheel.may_forgive(self) -> Bool {
  opaque
  slowest = max(@lap_time(), @period * @slots)
  @allowance > 0 and @is_synced() and 400 * slowest <= 60_000_000
}

// Whether a pulse at this time is within half a period of where the missing tooth would be.
pub spec fn Wheel.is_missing_tooth(self, at: Tick) -> Bool {
  opaque
  halves = 2 * (@slots - 1 - @count)
  (halves - 1) * @period <= 2 * ticks.elapsed(@last_tooth, at) < (halves + 1) * @period
}

// Whether a report says what became of the count and the last tooth, since the wheel was `before`.
pub spec fn Wheel.has_forgiven(self, before: Wheel, fault: Fault) -> Bool {
  opaque
  if fault.kind is :dropped_tooth {
    fault.tooth == @tooth_after(before.count)
      and @count == @tooth_after(fault.tooth)
      and @last_tooth == fault.at
  } else if fault.tooth == @count {
    @count == before.count and @last_tooth == before.last_tooth and @period == before.period
  } else {
    // The earlier of two close pulses was the false one.
    @count == before.count and @count == @tooth_after(fault.tooth) and @last_tooth == fault.at
  }
}

// How many faults count against the revolution that's under way, and against the one before it.
pub spec fn Wheel.faults_now(self) -> Int { @laps[0].faults }
pub spec fn Wheel.faults_before(self) -> Int { @laps[1].faults }

// Whether a pulse's fault, if it had one, was added to the right revolution since the wheel was
// `before`. Only the gap and a gain of sync renew the allowance. A dropped tooth beside the gap, or
// a false pulse inside it, counts against the revolution that's ending.
pub spec fn Wheel.has_tallied(self, before: Wheel, fault: Fault?) -> Bool {
  opaque
  added = Int(fault is not none)
  if not before.is_synced() {
    @faults_now() == 0 and @faults_before() == 0
  } else if @count < before.count {
    @faults_now() == 0 and @faults_before() == before.faults_now() + added
  } else if @count == 0 and fault?.tooth == @slots - 2 {
    @faults_now() == before.faults_now() and @faults_before() == before.faults_before() + added
  } else {
    @faults_now() == before.faults_now() + added and @faults_before() == before.faults_before()
  }
}

// The time between the ends of the last two gaps. If one is a guess, and the gaps' lengths differ
// by no more than rounding, it's the time between their starts.
spec fn Wheel.lap_time(self) -> Int {
  (first, second) = (@laps[1].gap, @laps[0].gap)
  growth = ticks.elapsed(first.end, second.end) - ticks.elapsed(first.start, second.start)
  is_rounding = (first.is_guessed or second.is_guessed) and -2 <= growth <= 2
  if is_rounding {
    ticks.elapsed(first.start, second.start)
  } else {
    ticks.elapsed(first.end, second.end)
  }
}

// Whether its last full revolution, gap to gap, was at more than this many rpm.
pub spec fn Wheel.has_outrun(self, rpm: Int) -> Bool { rpm * @lap_time() < 60 * 1_000_000 }

// Whether a count that's at tooth 0 times its revolution from that tooth.
pub spec fn Wheel.is_timed_from_tooth_zero(self) -> Bool {
  if @has_gap() and @count == 0 {
    @laps[0].gap.end == @last_tooth and not @laps[0].gap.is_guessed
  }
}

// Whether it has the times of its last two gaps, after one pulse since the wheel was `before`. A
// gap runs from the pulse that's taken for the last tooth to the one that's taken for tooth 0. A
// dropped tooth counts from when it was due. A count only has the gap that it started from.
pub spec fn Wheel.has_timed_gaps(self, before: Wheel) -> Bool {
  opaque
  has_passed_gap = @count < before.count
  latest = if @count == 0 {
    start = if not @is_synced() or before.is_gap_next() {
      before.last_tooth
    } else if has_passed_gap {
      ticks.later(before.last_tooth, before.period)
    } else {
      before.laps[0].gap.start
    }

    Gap { start, end: @last_tooth }
  } else if has_passed_gap {
    end = ticks.later(before.last_tooth, 2 * before.period)
    Gap { start: before.last_tooth, end, is_guessed: true }
  } else {
    before.laps[0].gap
  }

  previous = if has_passed_gap { before.laps[0].gap } else { before.laps[1].gap }
  (not @has_gap() or @laps[0].gap == latest) and (not @is_synced() or @laps[1].gap == previous)
}
