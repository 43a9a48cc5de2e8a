// How well faults are forgiven, on any wheel that can have an allowance.

import random { Rng }

import ../ignition { FaultKind, Setup, degree }
import ../rig { Rig }
import ./helpers/spinner { Spinner, draw_setup, draw_spinner, draw_stock_setup, with_allowance }

// Spins a crank on to the end of its seventh turn.
fn finish(take crank: Spinner) -> Rig {
  crank.spin(7 * crank.rig.driver.setup.slots + 1 - crank.passed.size)
  crank.rig
}

fn expect_little_moved(sound: Rig, faulty: Rig, period: Int, kind: FaultKind) {
  expect faulty.losses().is_empty() and faulty.faults().map(fault => fault.kind) == [kind]
  expect faulty.sparks().size == sound.sparks().size
  for number, spark in faulty.sparks() {
    wanted = sound.sparks()[number]
    expect spark.coil == wanted.coil and (spark.at - wanted.at).abs() <= 2 * period
    expect spark.at - spark.charged_from >= 1500
  }
}

// Tries a dropped tooth, and then each of these false pulses, after the crank's last slot.
fn expect_each_harmless(crank: Spinner, delays: [Int]) {
  slots = crank.rig.driver.setup.slots
  sound = finish(crank)
  next = crank.passed.size % slots
  if next != slots - 1 {
    var chipped = copy crank
    chipped.spin(1, is_sensed: false)
    expect_little_moved(sound, finish(chipped), crank.period, :dropped_tooth)
  }

  for delay in delays {
    is_late = 2 * delay >= crank.period
    if (next == slots - 1 and is_late) or (next == 0 and not is_late) { continue }
    var noisy = copy crank
    noisy.false_pulse(crank.last_slot() + delay)
    expect_little_moved(sound, finish(noisy), crank.period, :false_pulse)
  }
}

// Half of the faults are beside the gap, and most engines have a spark near the fault.
test "one fault costs no sync and no spark, and moves none by over two slots" (seed: u32) {
  var rng = random.new(seed)
  for _ in 0..20 {
    var setup = with_allowance(edit rng, draw_stock_setup(edit rng))
    slot = [rng.below(setup.slots), setup.slots - 4 + rng.below(5)][rng.below(2)]
    angle = slot * 360 * degree / setup.slots + rng.below([60, 60, 150][rng.below(3)] * degree)
    setup.top_dead_center = angle % (360 * degree)
    rpm = [500, 4000, 500 + rng.below(3501), 500 + rng.below(3501)][rng.below(4)]
    period = 60_000_000 / (rpm * setup.slots)
    var crank = Spinner { rig: Rig(setup), period, load: rng.below(101) }
    crank.spin(4 * setup.slots + slot)
    expect_each_harmless(crank, [rng.below(period), period * (70 + rng.below(20)) / 100])
  }
}

// A false pulse that passes for the end of the gap can turn the limiter on until the real tooth.
test "nor does one beside the gap, when the engine is just within its rev limit" (seed: u32) {
  var rng = random.new(seed)
  for _ in 0..20 {
    var setup = with_allowance(edit rng, draw_stock_setup(edit rng))
    period = 60_000_000.ceil_div((1010 + rng.below(2991)) * setup.slots)
    setup.rev_limit = 60_000_000.ceil_div(period * setup.slots)
    var crank = Spinner { rig: Rig(setup), period, load: rng.below(101) }
    crank.spin(5 * setup.slots - 1 - rng.below(2) * rng.below(3))
    expect_each_harmless(crank, [rng.below(period), period * (70 + rng.below(30)) / 100])
  }
}

// A false pulse that passes for the end of the gap reads the table at its steepest for the speed.
test "the earliest pulse that passes for a tooth of the finest wheel moves no spark too far" {
  period = each(196, 197, 200, 234)
  for top_dead_center in 30 * degree..38 * degree by 5 {
    setup = Setup { slots: 120, coils: 1, top_dead_center, fault_allowance: 1 }
    var crank = Spinner { rig: Rig(setup), period, load: 0 }
    crank.spin(4 * 120 - 1)
    expect_each_harmless(crank, [(71 * period).ceil_div(100)])
  }
}

// The period changes at every slot, so twice across the gap, and often by the whole tenth. The
// speed wanders between 60 and 7,500 rpm.
test "a sound wheel whose period changes by up to a tenth has nothing forgiven" (seed: u32) {
  var rng = random.new(seed)
  for _ in 0..20 {
    setup = with_allowance(edit rng, draw_setup(edit rng))
    var crank = draw_spinner(edit rng, setup)
    var strict = Spinner { ..crank, rig: Rig(Setup { ..setup, fault_allowance: 0 }) }
    for _ in 0..8 * setup.slots {
      tenth = crank.period / 10
      change = [-tenth, tenth, rng.below(2 * tenth + 1) - tenth][rng.below(3)]
      if 8000 <= (crank.period + change) * setup.slots <= 1_000_000 { crank.period += change }
      strict.period = crank.period
      crank.spin(1)
      strict.spin(1)
    }

    expect crank.rig.faults().is_empty() and crank.rig.losses().is_empty()
    expect crank.rig.sparks() == strict.rig.sparks() and crank.rig.driver.is_synced()
  }
}
