// A chipped tooth leaves a second hole in the wheel, which mustn't go on passing for the gap.

import random

import ../ignition { Setup, Tick, degree }
import ../wheel { Wheel }
import ./helpers/pulses { Chip, Player, Run, steady }
import ./helpers/spinner { draw_stock_setup, with_allowance }

const four = Player { setup: Setup { slots: 36, coils: 2, top_dead_center: 90 * degree } }

fn expect_stopped_and_reported(run: Run) {
  expect run.sparks().count(spark => spark.at >= 324_000) == 0
  expect not run.is_synced() and run.sync_failures().size == 1
}

// The first pulse loses sync, and the second lets a count run from the chip to the chip.
test "two false pulses in the gap don't leave a chipped tooth passing for it" {
  teeth = steady(turns: 200, chip: Chip { tooth: each(20, 32), from_turn: 5 })
  run = four.allowing(1).play(teeth + [215_000, 251_000])
  expect_stopped_and_reported(run)
  expect run.faults().all(fault => fault.at < 215_000)
}

// With the count a slot ahead, the hole that tooth 34 leaves looks like one that tooth 0 would.
test "nor does a stumble" {
  teeth = steady(turns: 200, chip: Chip { tooth: 34, from_turn: 5 })
  stumbled = teeth.map(at => if at > 226_000 { at + 1000 } else { at })
  expect_stopped_and_reported(four.allowing(2).play(stumbled))
}

test "any one tooth may chip once sync has held for two revolutions" {
  run = four.allowing(1).play(steady(turns: 20, chip: Chip { tooth: each(0..35), from_turn: 5 }))
  expect run.sparks().size == 36 and run.losses().is_empty()
}

// A chipped wheel, and the slot that it has really got to.
data Chipped {
  wheel: Wheel,
  chip: Int,
  chipped_from: Int,
  period: Int,
  slot: Int = 0,
  now: Int = 0,
}

fn Chipped.spin(edit self, slots: Int, is_sensed: Bool = true) {
  for _ in 0..slots {
    @slot += 1
    @now += @period
    tooth = @slot % @wheel.slots
    is_hole = tooth == @wheel.slots - 1 or (tooth == @chip and @slot >= @chipped_from)
    if is_sensed and not is_hole { @pulse_after(0) }
  }
}

fn Chipped.pulse_after(edit self, delay: Int) { _ = @wheel.on_pulse(Tick(@now + delay)) }

// The tooth is chipped from the start, or from the fifth turn. Then the wheel slips on its hub, or
// else has up to four faults in two revolutions, while false pulses may hide the gap. That stops
// short of the noise that README.md gives as the limit. Half of the chips are near the gap, where a
// few faults can make one pass for the other.
test "once a chipped wheel turns steadily, within a revolution its count is right or lost" (
  seed: u32,
) {
  var rng = random.new(seed)
  for _ in 0..300 {
    setup = with_allowance(edit rng, draw_stock_setup(edit rng))
    slots = setup.slots
    var crank = Chipped {
      wheel: Wheel(slots, setup.fault_allowance),
      chip: [rng.below(slots - 1), (rng.below(6) - 3).floor_mod(slots - 1)][rng.below(2)],
      chipped_from: [0, 4, 4, 4][rng.below(4)] * slots,
      period: 60_000_000 / ((400 + rng.below([150, 6000][rng.below(2)])) * slots),
    }

    crank.spin(5 * slots + rng.below(slots))
    slips = rng.below(4) == 0
    if slips { crank.slot += rng.below(slots / 2) - slots / 4 }
    rough = List.filled_by(if slips { 0 } else { rng.below(5) }, _ => rng.below(2 * slots))
    var hidden_gaps = if slips {
      0
    } else {
      rng.below(if rough.is_empty() { 3 } else { 2 })
    }

    is_quiet = not slips and rough.is_empty() and hidden_gaps == 0
    for step in 0..2 * slots {
      fault = if rough.has(step) { 1 + rng.below(5) } else { 0 }
      match fault {
        1 => crank.period = crank.period * (50 + rng.below(110)) / 100
        2 => crank.pulse_after(rng.below(crank.period + 1))
        3 => crank.now += rng.below(2 * crank.period + 1)
        4 => crank.now += crank.period
        else => {}
      }

      crank.spin(1, is_sensed: fault != 5)
      if hidden_gaps > 0 and crank.slot % slots == slots - 1 {
        crank.pulse_after(0)
        hidden_gaps -= 1
      }
    }

    // The revolution runs from the first tooth after the faults, and this one ends at a tooth.
    crank.spin(slots + 3)
    while crank.wheel.last_tooth != Tick(crank.now) and crank.wheel.is_synced() { crank.spin(1) }
    expect not crank.wheel.is_synced() or crank.wheel.count == crank.slot % slots

    // Never keeping sync would be one way to keep no wrong count.
    if is_quiet { expect crank.wheel.is_synced() == (crank.chipped_from > 0) }
  }
}
