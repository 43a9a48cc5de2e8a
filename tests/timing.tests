// How far faults can move a spark, and how soon the sparks return. The draws are even, since the
// harm is in the middle of most ranges.

import random { Rng }

import ../ignition { Setup }
import ../rig { Rig }
import ../tables
import ./helpers/model
import ./helpers/spinner { Spinner, draw_setup, draw_spinner, draw_stock_setup }
import ./helpers/upsets { Trial, draw_burst, draw_upset, rough_run }

test "whatever goes wrong, each spark is timed by the last good tooth" (trial: Trial) {
  _ = model.expect_sparks_timed(trial.run(0))
}

test "each spark is timed by the last good tooth, through any faults" (seed: u32) {
  var rng = random.new(seed)
  var sparks = 0, judged = 0
  for run in 0..45 {
    spinner = rough_run(edit rng, forgives: run >= 30, (edit crank, edit draws) => {
      if draws.below(4) > 0 { return draw_upset(edit draws).happen_to(edit crank) }
      crank.spin_through(draw_burst(edit draws, crank.period, most: 3))
    })

    sparks += spinner.rig.sparks().size
    judged += model.expect_sparks_timed(spinner)
  }

  expect 4 * judged > 3 * sparks
}

// The tests below have one fault each, so they can say how the engine is affected.

// The degrees of advance that the table asks for at the crank's present speed.
fn table_advance(crank: Spinner) -> F64 {
  setup = crank.rig.driver.setup
  F64(tables.advance_at(setup.advance, 60_000_000 / (crank.period * setup.slots), crank.load))
    / 100.0
}

// A stock engine on 14 volts at up to 4,000 rpm, which has time for every spark, somewhere in its
// fourth revolution. Its timers aren't late.
fn cruising(edit rng: Rng) -> Spinner {
  setup = Setup { ..draw_stock_setup(edit rng), timer_latency: 0 }
  period = 60_000_000 / ((100 + rng.below(3901)) * setup.slots)
  var crank = Spinner { rig: Rig(setup), period, load: rng.below(101) }
  crank.spin(3 * setup.slots + rng.below(setup.slots))
  crank
}

test "a dropped tooth makes no spark early, and none over a slot late" (seed: u32) {
  var rng = random.new(seed)
  for _ in 0..20 {
    var crank = cruising(edit rng)
    slots = crank.rig.driver.setup.slots
    settled = crank.rig.sparks().size
    crank.spin(1 + rng.below(3), is_sensed: false)
    crank.spin(slots)
    for spark in crank.rig.sparks()[settled..] {
      expect -0.2 < table_advance(crank) - crank.advance_of(spark) < 0.2 + 360.0 / F64(slots)
    }
  }
}

test "a lurch of up to a quarter costs no spark, and moves none by over half a slot" (seed: u32) {
  var rng = random.new(seed)
  for _ in 0..20 {
    var crank = cruising(edit rng)
    setup = crank.rig.driver.setup
    settled = crank.rig.sparks().size
    before = table_advance(crank)
    crank.period = crank.period * (80 + rng.below(46)) / 100
    after = table_advance(crank)
    crank.spin(3 * setup.slots)

    sparks = crank.rig.sparks()
    expect crank.rig.losses().is_empty() and sparks.size - settled >= 3 * setup.coils - 1
    half_slot = 180.0 / F64(setup.slots)
    for number in settled..sparks.size {
      advance = crank.advance_of(sparks[number])
      expect min(before, after) - half_slot < advance < max(before, after) + half_slot
      expect sparks[number].coil == (sparks[number - 1].coil + 1) % setup.coils
    }
  }
}

test "after a fault, sync and the sparks return at the end of the next full count" (seed: u32) {
  var rng = random.new(seed)
  for _ in 0..20 {
    setup = draw_setup(edit rng)
    var crank = draw_spinner(edit rng, setup)
    crank.spin(2 * setup.slots + rng.below(2 * setup.slots))
    match rng.below(4) {
      0 => {
        // The gap has no tooth to drop.
        if (crank.passed.size + 1) % setup.slots == 0 { crank.spin(1) }
        crank.spin(1 + rng.below(2) * rng.below(setup.slots), is_sensed: false)
      }
      1 => crank.pause(2 * crank.period + rng.below(700_000))
      2 => crank.period = crank.period * (250 + rng.below(50)) / 100
      else => crank.spin_through(draw_burst(edit rng, crank.period, most: setup.slots / 4 - 1))
    }

    // The wheel needs a few good teeth to see a gap, and then it counts to the next.
    latest = (crank.passed.size + 5).round_up(setup.slots) + setup.slots
    crank.spin(5 * setup.slots)
    expect crank.rig.losses().size == 1 and crank.synced <= latest
    model.expect_every_spark(crank)
  }
}
