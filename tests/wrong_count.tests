// Forgiving never hides a wrong count. That's hardest with a chipped tooth, which leaves a second
// hole in the wheel that mustn't go on passing for the gap.

import random { Rng }

import ../ignition { Setup, Tick, degree }
import ../wheel { Wheel }
import ./helpers/pulses { Chip, Player, Run, steady }
import ./helpers/spinner { draw_stock_setup, with_allowance }

const four = Player { setup: Setup { slots: 36, coils: 2, top_dead_center: 90 * degree } }

fn expect_stopped_and_reported(run: Run) {
  expect run.sparks().count(spark => spark.at >= 324_000) == 0
  expect not run.is_synced() and run.sync_failures().size == 1
}

// The first pulse loses sync, and the second lets a count run from the chip to the chip.
test "two false pulses in the gap don't leave a chipped tooth passing for it" {
  teeth = steady(turns: 200, chip: Chip { tooth: each(20, 32), from_turn: 5 })
  run = four.allowing(1).play(teeth + [215_000, 251_000])
  expect_stopped_and_reported(run)
  expect run.faults().all(fault => fault.at < 215_000)
}

// With the count a slot ahead, the hole that tooth 34 leaves looks like one that tooth 0 would.
test "a stumble doesn't leave a chipped tooth passing for the gap" {
  teeth = steady(turns: 200, chip: Chip { tooth: 34, from_turn: 5 })
  stumbled = teeth.map(at => if at > 226_000 { at + 1000 } else { at })
  expect_stopped_and_reported(four.allowing(2).play(stumbled))
}

test "any one tooth may chip once sync has held for two revolutions" {
  run = four.allowing(1).play(steady(turns: 20, chip: Chip { tooth: each(0..35), from_turn: 5 }))
  expect run.sparks().size == 36 and run.losses().is_empty()
}

// A wheel with no driver or timers, and the slot that the crank has really got to.
data BareWheel {
  wheel: Wheel,
  period: Int,
  chip: Int? = none,
  chipped_from: Int = 0,
  slot: Int = 0,
  now: Int = 0,
}

fn BareWheel.tooth(self) -> Int { @slot % @wheel.slots }
fn BareWheel.is_in_gap(self) -> Bool { @tooth() == @wheel.slots - 1 }
fn BareWheel.pulse_after(edit self, delay: Int) { _ = @wheel.on_pulse(Tick(@now + delay)) }

fn BareWheel.spin(edit self, slots: Int, is_sensed: Bool = true) {
  for _ in 0..slots {
    @slot += 1
    @now += @period
    is_chipped = @tooth() == @chip and @slot >= @chipped_from
    if is_sensed and not @is_in_gap() and not is_chipped { @pulse_after(0) }
  }
}

// A stumble is a delay of just one period, which looks like a dropped tooth.
type Mishap = nothing | slip | lurch | false_pulse | delay | stumble | dropped_tooth

// Spins on by one slot, in which this happens.
fn BareWheel.suffer(edit self, mishap: Mishap, edit rng: Rng) {
  match mishap {
    :nothing | :dropped_tooth => {}
    :slip => @slot += rng.below([3, Int(@wheel.slots)][rng.below(2)])
    :lurch => @period = @period * (50 + rng.below(110)) / 100
    :false_pulse => @pulse_after(rng.below(@period + 1))
    :delay => @now += rng.below(2 * @period + 1)
    :stumble => @now += @period
  }

  @spin(1, is_sensed: mishap is not :dropped_tooth)
}

fn BareWheel.expect_right_or_lost(self) {
  expect not @wheel.is_synced() or @wheel.count == @tooth()
}

// Faults are close together, and the wheel may also slip on its hub.
test "once a sound wheel turns steadily, within a revolution its count is right or lost" (
  seed: u32,
) {
  var rng = random.new(seed)
  mishaps: [Mishap; 8] = [
    :slip,
    :lurch,
    :false_pulse,
    :delay,
    :dropped_tooth,
    :nothing,
    :nothing,
    :nothing,
  ]
  for _ in 0..200 {
    setup = with_allowance(edit rng, draw_stock_setup(edit rng))
    slots = setup.slots
    var crank = BareWheel {
      wheel: Wheel(slots, setup.fault_allowance),
      period: 60_000_000 / ((350 + rng.below([150, 6000][rng.below(2)])) * slots),
    }

    crank.spin(2 * slots + 1 + rng.below(slots))
    for _ in 0..=rng.below(8) { crank.suffer(mishaps[rng.below(8)], edit rng) }

    // The revolution runs from the first tooth after the faults.
    crank.spin(1)
    if crank.is_in_gap() { crank.spin(1) }
    for _ in 0..slots {
      if crank.wheel.is_synced() { crank.spin(1) }
    }

    crank.expect_right_or_lost()
  }
}

// The tooth is chipped from the start, or from the fifth turn. Then the wheel slips on its hub, or
// else has up to four faults in two revolutions, while false pulses may hide the gap. That stops
// short of the noise that README.md gives as the limit. Half of the chips are near the gap, where a
// few faults can make one pass for the other.
test "once a chipped wheel turns steadily, within a revolution its count is right or lost" (
  seed: u32,
) {
  var rng = random.new(seed)
  mishaps: [Mishap; 5] = [:lurch, :false_pulse, :delay, :stumble, :dropped_tooth]
  for _ in 0..300 {
    setup = with_allowance(edit rng, draw_stock_setup(edit rng))
    slots = setup.slots
    var crank = BareWheel {
      wheel: Wheel(slots, setup.fault_allowance),
      chip: [rng.below(slots - 1), (rng.below(6) - 3).floor_mod(slots - 1)][rng.below(2)],
      chipped_from: [0, 4, 4, 4][rng.below(4)] * slots,
      period: 60_000_000 / ((400 + rng.below([150, 6000][rng.below(2)])) * slots),
    }

    crank.spin(5 * slots + rng.below(slots))
    slips = rng.below(4) == 0
    if slips { crank.slot += rng.below(slots / 2) - slots / 4 }
    rough = List.filled_by(if slips { 0 } else { rng.below(5) }, _ => rng.below(2 * slots))
    var hidden_gaps = if slips {
      0
    } else {
      rng.below(if rough.is_empty() { 3 } else { 2 })
    }

    is_quiet = not slips and rough.is_empty() and hidden_gaps == 0
    for step in 0..2 * slots {
      crank.suffer(if rough.has(step) { mishaps[rng.below(5)] } else { :nothing }, edit rng)
      if hidden_gaps > 0 and crank.is_in_gap() {
        crank.pulse_after(0)
        hidden_gaps -= 1
      }
    }

    // The revolution runs from the first tooth after the faults, and this one ends at a tooth.
    crank.spin(slots + 3)
    while crank.wheel.last_tooth != Tick(crank.now) and crank.wheel.is_synced() { crank.spin(1) }
    crank.expect_right_or_lost()

    // Never keeping sync would be one way to keep no wrong count.
    if is_quiet { expect crank.wheel.is_synced() == (crank.chipped_from > 0) }
  }
}
