// Gives the wheel a pulse after each interval, and returns why it lost sync, each time that it did.
fn Wheel.feed(edit self, intervals: [Int]) -> List<LossReason> {
  var reasons = List<LossReason>()
  for interval in intervals {
    if @on_pulse(ticks.later(@last_tooth, interval)) is :lost(loss) { reasons.push(loss.reason) }
  }

  reasons
}

fn teeth(count: Size) -> List<Int> { List.filled(count, 1000) }
fn one_turn(slots: Slots) -> List<Int> { teeth(slots - 2) + [2000] }

fn synced_wheel() -> Wheel {
  var wheel = Wheel(36)
  expect wheel.feed(one_turn(36) + one_turn(36)).is_empty() and wheel.is_synced()
  wheel
}

test "sync comes at the second gap, and not before" {
  slots = each(12, 32, 36, 60, 120)
  var wheel = Wheel(slots)
  for interval in teeth(3) + [2000] + teeth(slots - 2) {
    _ = wheel.feed([interval])
    expect not wheel.is_synced()
  }

  _ = wheel.feed([2000])
  expect wheel.is_synced() and wheel.count == 0 and wheel.period == 1000
}

test "a wheel with the wrong number of teeth never syncs" {
  real_slots = each(18, 30, 40)
  var wheel = Wheel(36)
  for _ in 0..6 {
    expect wheel.feed(one_turn(real_slots)).is_empty() and not wheel.is_synced()
  }
}

test "each fault loses sync once, for its own reason, and the wheel recovers" {
  (intervals, reason) = each(
    (teeth(5) + [499], LossReason.early_tooth),
    (teeth(5) + [0], LossReason.early_tooth),
    (teeth(5) + [1500], LossReason.early_gap),
    (teeth(34) + [1499], LossReason.missed_gap),
    (teeth(34) + [2750], LossReason.late_tooth),
    (teeth(5) + [500_000], LossReason.stalled),
  )

  var wheel = synced_wheel()
  expect wheel.feed(intervals) == [reason] and not wheel.is_synced()
  expect wheel.feed(one_turn(36) + one_turn(36)).is_empty() and wheel.is_synced()
}

test "intervals just inside the limits keep sync" {
  var wheel = synced_wheel()
  intervals = each([500], [1499], teeth(34) + [1500], teeth(34) + [2749])
  expect wheel.feed(intervals).is_empty() and wheel.is_synced()
}

// In the last row, the crank really is speeding up.
test "the trusted pace is from before anything that may have been a false pulse" {
  (intervals, period, time_gained) = each(
    (teeth(5) + [944], 1000, 56),
    (teeth(5) + [650], 1000, 350),
    (teeth(5) + [650, 350], 1000, 1000),
    (teeth(34) + [1550], 1000, 450),
    (teeth(34) + [1550, 450], 1000, 1000),
    (teeth(32) + [600, 400, 1000], 1000, 2000),
    (teeth(5) + [700, 500], 700, 200),
  )

  var wheel = synced_wheel()
  expect wheel.feed(intervals).is_empty()
  pace = wheel.trusted_pace()
  expect pace?.period == period and pace?.time_gained == time_gained
}

test "a tooth that's about on time, or late, raises no doubt" {
  var wheel = synced_wheel()
  expect wheel.feed(each([1000], [945], [1400], one_turn(36))).is_empty()
  expect wheel.trusted_pace() is none
}

test "an interval that's a quarter short puts the count in doubt for a revolution" {
  var wheel = synced_wheel()
  expect wheel.feed([751]).is_empty() and not wheel.is_in_doubt()
  expect wheel.feed([1000, 750] + teeth(31) + [2000, 1000, 1000]).is_empty() and wheel.is_in_doubt()
  expect wheel.feed([1000]).is_empty() and not wheel.is_in_doubt()
}

test "a glitch that halves the period doesn't make every tooth a gap" {
  var wheel = Wheel(36)
  _ = wheel.feed(teeth(4) + [500, 500] + one_turn(36) + one_turn(36))
  expect wheel.is_synced()
}

test "a tooth that comes a whole wrap of the clock late isn't taken for the next one" {
  var wheel = synced_wheel()
  last = wheel.last_tooth
  expect wheel.check_for_stall(last + 499_999) is none and wheel.is_synced()
  expect wheel.check_for_stall(last + 500_000)?.reason == :stalled
  expect wheel.feed([(1 << 32) + 1000]).is_empty() and wheel.period == 0
}

fn forgiving_wheel(period: Int) -> Wheel {
  var wheel = Wheel(36, allowance: 4)
  for _ in 0..4 {
    _ = wheel.feed(one_turn(36).map(interval => interval * period / 1000))
  }

  wheel
}

type Verdict = tooth | noise | drop | loss

fn Wheel.pulse_after(edit self, interval: Int) -> Verdict {
  match @on_pulse(ticks.later(@last_tooth, interval)) {
    :nothing => :tooth
    :forgiven(fault) => if fault.kind is :false_pulse { :noise } else { :drop }
    :lost(_) => :loss
  }
}

// Each edge is the first interval that gets its verdict, after the tooth with this number.
fn expect_edges(count: Size, edges: [(Int, Verdict)]) {
  var ready = forgiving_wheel(1000)
  _ = ready.feed(teeth(count))
  for interval in 0..5000 {
    var wheel = copy ready
    verdict = edges.last_where(edge => edge.0 <= interval)?.1 else :noise
    expect wheel.pulse_after(interval) == verdict
  }
}

test "while faults are forgiven, a tooth has to come as near its time as the notes say" {
  expect_edges(5, [(850, :tooth), (1160, :noise), (1710, :drop), (2320, :loss)])
  expect_edges(33, [
    (850, :tooth),
    (1160, :noise),
    (1500, :loss),
    (2500, :noise),
    (2750, :drop),
    (3500, :loss),
  ])
  expect_edges(34, [
    (500, :loss),
    (1500, :noise),
    (1710, :tooth),
    (2320, :noise),
    (2750, :drop),
    (3500, :loss),
  ])
}

test "a tooth may come sooner once the period has shortened by a twentieth" {
  (period, interval, verdict) =
    each((950, 741, Verdict.tooth), (950, 740, Verdict.noise), (951, 808, Verdict.noise))

  var wheel = forgiving_wheel(1000)
  expect wheel.pulse_after(period) == :tooth and wheel.pulse_after(interval) == verdict
}

test "at a steady speed, the nearer of any two pulses that fit is the tooth, or the first in a tie" {
  (count, due, from, up_to) = each((5, 1000, 850, 1160), (34, 2000, 1710, 2320))
  var ready = forgiving_wheel(1000)
  _ = ready.feed(teeth(count))
  for first in from..up_to by 5 {
    for second in first..up_to by 5 {
      var wheel = copy ready
      expect wheel.pulse_after(first) == :tooth
      (tooth, followed) = if (second - due).abs() < (first - due).abs() {
        (second, ready.count)
      } else {
        (first, wheel.count)
      }

      at = ticks.later(ready.last_tooth, second)
      expect wheel.on_pulse(at) == :forgiven(Fault { kind: :false_pulse, at, tooth: followed })
      expect wheel.last_tooth == ticks.later(ready.last_tooth, tooth)
    }
  }
}

test "a dropped tooth puts the count in doubt for a revolution, and its period is the mean" {
  var wheel = forgiving_wheel(1000)
  expect wheel.pulse_after(2100) == :drop and wheel.period == 1050 and wheel.count == 2
  expect wheel.feed(teeth(32) + [2000, 1000]).is_empty() and wheel.is_in_doubt()
  expect wheel.feed([1000]).is_empty() and not wheel.is_in_doubt()
}

// The crank has just slowed to under 400 rpm, so the false pulse passes for a tooth.
test "a period that a false pulse cut short doesn't make the next tooth a dropped one" {
  var wheel = forgiving_wheel(4100)
  for interval in [4200, 2100, 2100] { expect wheel.pulse_after(interval) == :tooth }
  expect wheel.pulse_after(4200) == :loss
}

// The crank gains a third of its speed at once, so that three teeth pass for noise and the fourth
// for tooth 0 at under 400 rpm. The count is then one behind, and without the windows it would last
// for 38 slots.
test "a lurch can't settle a wrong count that a dropped tooth began" {
  var wheel = forgiving_wheel(3949)
  _ = wheel.feed(List.filled(33, 3949))
  for delay in [2566, 5132, 10_264] { expect wheel.pulse_after(delay) == :noise }
  expect wheel.pulse_after(12_830) == :drop and wheel.pulse_after(2566) == :loss
}

// The crank gains two fifths of its speed, so that every other tooth passes for noise until the
// period is too slow.
test "a lurch can't settle a wrong count that false pulses began" {
  var wheel = forgiving_wheel(3787)
  _ = wheel.feed(List.filled(34, 3787))
  expect [5983, 8179, 2196, 4392, 4392, 2196].map(delay => wheel.pulse_after(delay))
    == [:noise, :tooth, :noise, :tooth, :tooth, :loss]
}

test "for a revolution after a forgiven fault, a slow crank has to keep to the windows" {
  (teeth_between, interval, reason) = each(
    (1, 3276, none),
    (1, 3275, some(LossReason.early_tooth)),
    (1, 4872, some(LossReason.late_tooth)),
    (1, 8400, some(LossReason.early_gap)),
    (35, 2500, none),
  )

  var wheel = forgiving_wheel(4100)
  expect wheel.pulse_after(each(300, 8200)) is :noise | :drop
  for _ in 0..teeth_between {
    expect wheel.pulse_after(if wheel.is_gap_next() { 8400 } else { 4200 }) == :tooth
  }

  outcome = wheel.on_pulse(ticks.later(wheel.last_tooth, interval))
  expect (if outcome is :lost(loss) { some(loss.reason) } else { none }) == reason
}
