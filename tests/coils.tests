// No coil fires twice in a revolution, or charges beyond its limit, through one fault after
// another.

import random

import ../ignition { Setup, degree }
import ../rig { Rig }
import ./helpers/spinner { Spinner }
import ./helpers/upsets { Trial, draw_burst, draw_ringing, draw_upset, rough_run }

test "whatever goes wrong, no coil is overcharged or fires twice in a revolution" (trial: Trial) {
  spinner = trial.run(0)
  expect not spinner.rig.is_charging() and not spinner.rig.driver.is_synced()
  expect not spinner.rig.losses().is_empty()
  spinner.expect_limits_kept()
}

// This leaves out noise that can't be told from a crank that's really turning faster: more false
// pulses in a revolution than README.md allows, or one just as the crank slows. The test of
// overcharging has it.
test "no coil fires twice in a revolution, through faults and bursts of false pulses" (seed: u32) {
  var rng = random.new(seed)
  for run in 0..60 {
    var quiet_until = 0
    spinner = rough_run(edit rng, forgives: run >= 40, (edit crank, edit draws) => {
      slots = crank.rig.driver.setup.slots
      kind = draws.below(4)
      if kind < 2 or crank.passed.size < quiet_until {
        return draw_upset(edit draws).happen_to(edit crank)
      }

      crank.spin(2)
      crank.spin_through(
        if kind == 2 or draws.below(2) == 0 {
          draw_burst(edit draws, crank.period, most: slots / 4 - 1)
        } else {
          draw_ringing(edit draws, crank.period)
        }
      )

      quiet_until = crank.passed.size + slots
    })

    spinner.expect_limits_kept()
  }
}

test "no coil is overcharged, whatever the noise" (seed: u32) {
  var rng = random.new(seed)
  for run in 0..30 {
    spinner = rough_run(edit rng, forgives: run >= 20, (edit crank, edit draws) => {
      most = [1, 3, 2 * crank.rig.driver.setup.slots][draws.below(3)]
      if draws.below(2) == 0 { draw_upset(edit draws).happen_to(edit crank) }
      crank.spin_through(draw_burst(edit draws, crank.period, most))
    })

    spinner.expect_no_overcharge()
  }
}

// The pulses put the count more than 30 degrees ahead, so a charge at the usual angle would start
// before bottom dead center. If the crank stopped there, the coil would have to fire in a
// revolution that has had its spark.
test "a coil doesn't fire twice when the crank stops just after false pulses" {
  // The last two rows have as many pulses as README.md allows.
  (slots, period, first, count) = each(
    (20, 1170, 620, 1),
    (18, 1300, 700, 1),
    (36, 600, 310, 3),
    (18, 1300, 700, 3),
    (36, 600, 310, 8),
  )

  for degrees in 0..180 by 5 {
    for place in slots / 3..slots {
      setup = Setup { slots, coils: 2, top_dead_center: degrees * degree }
      var crank = Spinner { rig: Rig(setup), period, millivolts: 9000 }
      crank.spin(3 * slots + place)
      crank.spin_through(List.filled_by(count, i => first + i * period))
      crank.spin(1)
      crank.pause(400_000)
      crank.spin(slots)
      crank.expect_limits_kept()
    }
  }
}

// A stumble to half speed passes for a dropped tooth, and puts the count a slot ahead. If the crank
// stays at half speed, a false pulse between stumbles keeps it in sync and adds another slot.
test "a coil doesn't fire twice when the crank stops just after stumbles that were forgiven" {
  is_noisy = each(false, true)
  for degrees in 0..180 by 5 {
    for place in 0..36 {
      setup = Setup { slots: 36, coils: 2, top_dead_center: degrees * degree, fault_allowance: 4 }
      var crank = Spinner { rig: Rig(setup), period: 400, millivolts: 6000 }
      crank.spin(3 * 36 + place)
      for _ in 0..3 {
        crank.pause(400)
        if is_noisy { crank.false_pulse(crank.last_slot() + 400) } else { crank.spin(1) }
        crank.pause(if is_noisy { 400 } else { 0 })
      }

      crank.pause(400)
      crank.pause(400_000)
      crank.spin(36)
      crank.expect_limits_kept()
    }
  }
}
