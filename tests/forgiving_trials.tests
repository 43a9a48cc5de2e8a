// How well faults are forgiven, on any wheel that can have an allowance, and on the simulated
// engine.

import random { Rng }

import ../engine { Controls, Engine }
import ../ignition { Fault, FaultKind, Setup, Tick, degree }
import ../rig { Rig }
import ./helpers/engines { cranked, taxi }
import ./helpers/spinner { Spinner, draw_setup, draw_spinner, draw_stock_setup, with_allowance }

// Spins a crank on to the end of its seventh turn.
fn finish(take crank: Spinner) -> Rig {
  crank.spin(7 * crank.rig.driver.setup.slots + 1 - crank.passed.size)
  crank.rig
}

fn expect_little_moved(sound: Rig, faulty: Rig, period: Int, kind: FaultKind) {
  expect faulty.losses().is_empty() and faulty.faults().map(fault => fault.kind) == [kind]
  expect faulty.sparks().size == sound.sparks().size
  for number, spark in faulty.sparks() {
    wanted = sound.sparks()[number]
    expect spark.coil == wanted.coil and (spark.at - wanted.at).abs() <= 2 * period
    expect spark.at - spark.charged_from >= 1500
  }
}

// Tries a dropped tooth, and then each of these false pulses, after the crank's last slot.
fn expect_each_harmless(crank: Spinner, delays: [Int]) {
  slots = crank.rig.driver.setup.slots
  sound = finish(crank)
  next = crank.passed.size % slots
  if next != slots - 1 {
    var weak = copy crank
    weak.spin(1, is_sensed: false)
    expect_little_moved(sound, finish(weak), crank.period, :dropped_tooth)
  }

  for delay in delays {
    is_late = 2 * delay >= crank.period
    if (next == slots - 1 and is_late) or (next == 0 and not is_late) { continue }
    var noisy = copy crank
    noisy.false_pulse(crank.last_slot() + delay)
    expect_little_moved(sound, finish(noisy), crank.period, :false_pulse)
  }
}

// Half of the faults are beside the gap, and most engines have a spark near the fault.
test "one fault costs no sync and no spark, and moves none by over two slots" (seed: u32) {
  var rng = random.new(seed)
  for _ in 0..20 {
    var setup = with_allowance(edit rng, draw_stock_setup(edit rng))
    slot = [rng.below(setup.slots), setup.slots - 4 + rng.below(5)][rng.below(2)]
    angle = slot * 360 * degree / setup.slots + rng.below([60, 60, 150][rng.below(3)] * degree)
    setup.top_dead_center = angle % (360 * degree)
    rpm = [500, 4000, 500 + rng.below(3501), 500 + rng.below(3501)][rng.below(4)]
    period = 60_000_000 / (rpm * setup.slots)
    var crank = Spinner { rig: Rig(setup), period, load: rng.below(101) }
    crank.spin(4 * setup.slots + slot)
    expect_each_harmless(crank, [rng.below(period), period * (70 + rng.below(20)) / 100])
  }
}

// A false pulse that passes for the end of the gap can turn the limiter on until the real tooth.
test "one fault beside the gap costs no sync and no spark, just within the rev limit" (seed: u32) {
  var rng = random.new(seed)
  for _ in 0..20 {
    var setup = with_allowance(edit rng, draw_stock_setup(edit rng))
    period = 60_000_000.ceil_div((1010 + rng.below(2991)) * setup.slots)
    setup.rev_limit = 60_000_000.ceil_div(period * setup.slots)
    var crank = Spinner { rig: Rig(setup), period, load: rng.below(101) }
    crank.spin(5 * setup.slots - 1 - rng.below(2) * rng.below(3))
    expect_each_harmless(crank, [rng.below(period), period * (70 + rng.below(30)) / 100])
  }
}

// A false pulse that passes for the end of the gap reads the table at its steepest for the speed.
test "the earliest pulse that passes for a tooth of the finest wheel moves no spark too far" {
  period = each(196, 197, 200, 234)
  for top_dead_center in 30 * degree..38 * degree by 5 {
    setup = Setup { slots: 120, coils: 1, top_dead_center, fault_allowance: 1 }
    var crank = Spinner { rig: Rig(setup), period, load: 0 }
    crank.spin(4 * 120 - 1)
    expect_each_harmless(crank, [(71 * period).ceil_div(100)])
  }
}

// The period changes at every slot, so twice across the gap, and often by the whole tenth. The
// speed wanders between 60 and 7,500 rpm.
test "a sound wheel whose period changes by up to a tenth has nothing forgiven" (seed: u32) {
  var rng = random.new(seed)
  for _ in 0..20 {
    setup = with_allowance(edit rng, draw_setup(edit rng))
    var crank = draw_spinner(edit rng, setup)
    var strict = Spinner { ..crank, rig: Rig(Setup { ..setup, fault_allowance: 0 }) }
    for _ in 0..8 * setup.slots {
      tenth = crank.period / 10
      change = [-tenth, tenth, rng.below(2 * tenth + 1) - tenth][rng.below(3)]
      if 8000 <= (crank.period + change) * setup.slots <= 1_000_000 { crank.period += change }
      strict.period = crank.period
      crank.spin(1)
      strict.spin(1)
    }

    expect crank.rig.faults().is_empty() and crank.rig.losses().is_empty()
    expect crank.rig.sparks() == strict.rig.sparks() and crank.rig.driver.is_synced()
  }
}

// Each revolution has up to one fault more than the allowance, at teeth that are well apart. Only
// one tooth is ever dropped, and not in the first two revolutions with sync.
test "every forgiven fault is reported once, until one is over the allowance" (seed: u32) {
  var rng = random.new(seed)
  for _ in 0..20 {
    setup = with_allowance(edit rng, draw_stock_setup(edit rng))
    period = 60_000_000 / ((401 + rng.below(6000)) * setup.slots)
    clock = u32.wrap(-rng.below(10 * setup.slots * period))
    var crank = Spinner { rig: Rig(setup, clock), period }
    var wanted = List<Fault>(), excess: Tick? = none
    teeth = List.filled_by(5, number => 1 + 6 * number + rng.below(4))
    weak = teeth[rng.below(setup.fault_allowance + 1)]
    for turn in 2..10 {
      if excess is not none { break }
      for number in 0..rng.below(setup.fault_allowance + 2) {
        tooth = teeth[number]
        crank.spin(turn * setup.slots + tooth - crank.passed.size)
        fault = if turn < 4 or tooth != weak or rng.below(4) == 0 {
          at = crank.last_slot() + rng.below(period * 84 / 100)
          crank.false_pulse(at)
          Fault { kind: :false_pulse, at: clock +% Tick(at), tooth: tooth - 1 }
        } else {
          crank.spin(1, is_sensed: false)
          crank.spin(1)
          Fault { kind: :dropped_tooth, at: clock +% Tick(crank.last_slot()), tooth }
        }

        if number < setup.fault_allowance { wanted.push(fault) } else { excess = fault.at }
      }
    }

    crank.spin(setup.slots)
    expect crank.rig.faults() == wanted and crank.rig.losses().size == Int(excess is not none)
    expect crank.rig.losses().all(loss => loss.at == excess and loss.reason is :too_many_faults)
  }
}

const leaky = Controls { load: 40, has_leaky_leads: true }
const chipped = Controls { load: 40, chipped_tooth: 20 }

test "with an allowance, a six pulls away on leaky leads or a chipped tooth" {
  var engine = cranked(Setup { ..taxi(3), fault_allowance: 4 })
  engine.run(3s, each(leaky, chipped, Controls { ..leaky, chipped_tooth: 20 }))
  expect engine.losses().is_empty() and engine.rpm > 1800.0
  expect engine.firings.all(firing => firing.has_lit)
}

test "leaky leads stop a six at an allowance of 4, if it has a chip where a spark falls" {
  (chipped_tooth, losses) = each((15, 0), (16, 1))
  var engine = cranked(Setup { ..taxi(3), fault_allowance: 4 })
  engine.run(4s, Controls { ..leaky, chipped_tooth })
  expect engine.losses().size == losses and engine.is_synced() == (losses == 0)
  expect engine.losses().all(loss => engine.firings.all(firing => firing.at < loss.at + 9000))
}

test "with no allowance, leaky leads or a chipped tooth lose sync" {
  var engine = cranked(taxi(3))
  engine.run(3s, each(leaky, chipped))
  expect not engine.losses().is_empty() and engine.faults().is_empty()
}

// A twin changes speed the most from one tooth to the next.
test "an engine that's pulling away has only its chipped tooth reported" {
  var engine = cranked(Setup { ..taxi(each(1, 3)), fault_allowance: 1 })
  expect engine.faults().is_empty()

  tooth = each(0, 9, 34)
  engine.run(1s, Controls { load: 100, chipped_tooth: tooth })
  expect engine.losses().is_empty() and engine.faults().size > 15
  expect engine.faults().all(fault => fault.kind is :dropped_tooth and fault.tooth == tooth)
}

// Compression slows it to about 300 rpm, and then it gains up to a fifth of its speed in a slot.
test "a twin that's floored from idle keeps its sync, at any allowance" {
  var idling = cranked(Setup { ..taxi(1), fault_allowance: each(0..=4) })
  idling.run(4s, Controls { load: 0 })
  for _ in 0..60 {
    var engine = copy idling
    engine.run(2s, Controls { load: 100 })
    expect engine.losses().is_empty() and engine.faults().is_empty()
    idling.run(2ms, Controls { load: 0 })
  }
}

// For a revolution after a fault, a tooth has to come near its time even under 400 rpm. README.md
// gives the teeth that pass while the crank is too slow or too uneven to forgive one.
test "a floored twin keeps its sync with a chipped tooth, unless that's near top dead center" {
  (degrees, chipped_tooth) = each((180, 0), (180, 15), (180, 25), (180, 34), (177, 9), (187, 9))
  var idling = cranked(Setup { ..taxi(1), top_dead_center: degrees * degree, fault_allowance: 1 })
  idling.run(4s, Controls { load: 0, chipped_tooth })
  for _ in 0..60 {
    var engine = copy idling
    engine.run(500ms, Controls { load: 100, chipped_tooth })
    expect engine.losses().is_empty() and engine.rpm > 700.0
    idling.run(2ms, Controls { load: 0, chipped_tooth })
  }
}

// Each stretch of the drive has the throttle shut, wide open or in between.
test "an allowance changes nothing for a sound engine, however it's driven" (seed: u32) {
  var rng = random.new(seed)
  setup = taxi([1, 1, 1, 2, 3, 4][rng.below(6)], slots: [36, 36, 40, 60][rng.below(4)])
  var strict = Engine(setup)
  var forgiving = Engine(Setup { ..setup, fault_allowance: 1 + rng.below(4) })
  var drive: List<(Duration, Controls)> = [
    (1500ms, Controls { starter: true }),
    (1ms * rng.below(4000), Controls { load: 0 }),
  ]
  for _ in 0..3 {
    load = [0, 100, 100, rng.below(101)][rng.below(4)]
    drive.push((1ms * rng.below(300), Controls { load }))
  }

  for (time, controls) in drive {
    strict.run(time, controls)
    forgiving.run(time, controls)
  }

  expect forgiving.faults().is_empty() and forgiving.losses() == strict.losses()
  expect forgiving.firings == strict.firings and not forgiving.firings.is_empty()
}
