// A slow board handles each tooth some time after its capture, and its timers are late too.

import random

import ../ignition { Setup, degree }
import ../rig { Rig }
import ../tables
import ./helpers/pulses { Player, at_rpm }
import ./helpers/spinner { Spinner, draw_stock_setup, with_allowance }

// A charge's interrupt comes over one and a half slots after the tooth that set its timer.
test "every coil fires in every turn, though the teeth are as late as the timers" {
  (slots, coils, rpm, timer_latency) =
    each((120, 1, 4000, 100), (120, 2, 4000, 100), (36, 2, 6500, 200))

  top_dead_center = 180 * degree / coils
  setup = Setup { slots, coils, top_dead_center, timer_latency: u16(timer_latency) }
  run = Player { setup, tooth_latency: timer_latency }.play(at_rpm(rpm, turns: 100, slots: slots))
  expect run.sync_changes == [2 * 60_000_000 / rpm]
  for turn in 4..=99 {
    sparks = run.sparks().filter(spark => spark.at * rpm / 60_000_000 + 1 == turn)
    expect sparks.map(spark => spark.coil) == List.filled_by(coils, coil => coil)
  }
}

// The crank often turns as fast as README.md's limit allows, on a board as slow as it allows.
test "no spark is missed while a turn has room for half the dwell and both delays" (seed: u32) {
  var rng = random.new(seed)
  for _ in 0..20 {
    var setup = draw_stock_setup(edit rng)
    setup.timer_latency = u16([500, rng.below(501)][rng.below(2)])
    is_chipped = rng.below(2) == 0
    if is_chipped { setup = with_allowance(edit rng, setup) }
    chip = if is_chipped { some(rng.below(setup.slots - 1)) } else { none }
    millivolts = u16(5000 + rng.below(12_000))
    needed = tables.dwell_at(setup.dwell, millivolts).ceil_div(2) + 2 * setup.timer_latency
    shortest = ((if is_chipped { 5 } else { 4 }) * needed).ceil_div(setup.slots)
    var crank = Spinner {
      rig: Rig(setup),
      period: shortest + rng.below(2) * rng.below(shortest),
      millivolts,
      load: rng.below(101),
      tooth_latency: setup.timer_latency,
    }

    for slot in 1..=16 * setup.slots {
      crank.spin(1, is_sensed: slot < 4 * setup.slots or slot % setup.slots != chip)
    }

    expect crank.rig.losses().is_empty()
    expect crank.rig.sparks().count(spark => 4.0 <= crank.revolution_of(spark) < 14.0)
      == 10 * setup.coils
  }
}
