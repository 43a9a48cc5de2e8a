// One fault after another, on any wheel and with any limits. The draws are even, since the harm is
// in the middle of most ranges.

import random { Rng }

import ../ignition { Fault, Setup, Tick }
import ../rig { Rig }
import ../tables
import ./helpers/model
import ./helpers/spinner { Spinner, draw_setup, draw_spinner, draw_stock_setup, with_allowance }
import ./helpers/upsets { Trial, draw_burst, draw_upset, rough_run }

test "whatever goes wrong, each spark is timed by the last good tooth" (trial: Trial) {
  _ = model.expect_sparks_timed(trial.run(0))
}

test "each spark is timed by the last good tooth, through any faults" (seed: u32) {
  var rng = random.new(seed)
  var sparks = 0, judged = 0
  for run in 0..45 {
    spinner = rough_run(edit rng, forgives: run >= 30, (edit crank, edit draws) => {
      if draws.below(4) > 0 { return draw_upset(edit draws).happen_to(edit crank) }
      crank.spin_through(draw_burst(edit draws, crank.period, most: 3))
    })

    sparks += spinner.rig.sparks().size
    judged += model.expect_sparks_timed(spinner)
  }

  expect 4 * judged > 3 * sparks
}

// One of the faults that rule 2 covers, and sometimes a revolution or two for the limiter to
// change.
fn upset_or_pulse(edit crank: Spinner, edit rng: Rng) {
  if rng.below(3) > 0 { return draw_upset(edit rng).happen_to(edit crank) }
  crank.spin(2)
  crank.spin_through([rng.below(crank.period)])
  crank.spin(crank.rig.driver.setup.slots)
}

// The first slot at which a coil was still charging a third of a turn after the last that had sync,
// or else the end of the run.
fn overlong_charge(crank: Spinner) -> Int {
  for number, spark in crank.rig.sparks() {
    reading = crank.readings[crank.readings.partition_point(each => each.sparks <= number) - 1]
    slot = reading.slot + crank.rig.driver.setup.slots / 3
    if crank.passed.get(slot) is some(at) and at <= spark.at { return slot }
  }

  crank.passed.size
}

fn synced_slots(crank: Spinner, until: Int) -> List<Int> {
  crank.readings.map(each => each.slot).filter(slot => slot < until)
}

test "a rev limit changes no sync or report, and keeps the coils' limits, through faults" (
  seed: u32,
) {
  var rng = random.new(seed)
  for run in 0..40 {
    rev_limit = 1000 + rng.below(6000)
    var same = copy rng
    free = rough_run(edit same, forgives: run >= 20, upset_or_pulse)
    limited = rough_run(edit rng, forgives: run >= 20, upset_or_pulse, rev_limit)
    limited.expect_limits_kept()
    _ = model.expect_sparks_timed(limited)
    expect limited.rig.losses().first() == free.rig.losses().first()

    // A count is abandoned for a coil that's still charging, so the two can part after that loss.
    until = min(overlong_charge(free), overlong_charge(limited))
    expect synced_slots(limited, until) == synced_slots(free, until)
    if until == free.passed.size {
      expect limited.rig.losses() == free.rig.losses() and limited.rig.faults() == free.rig.faults()
    }
  }
}

// The next three tests have one fault each, so they can say how the engine is affected.

// The degrees of advance that the table asks for at the crank's present speed.
fn table_advance(crank: Spinner) -> F64 {
  setup = crank.rig.driver.setup
  F64(tables.advance_at(setup.advance, 60_000_000 / (crank.period * setup.slots), crank.load))
    / 100.0
}

// A stock engine on 14 volts at up to 4,000 rpm, which has time for every spark, somewhere in its
// fourth revolution. Its timers aren't late.
fn cruising(edit rng: Rng) -> Spinner {
  setup = Setup { ..draw_stock_setup(edit rng), timer_latency: 0 }
  period = 60_000_000 / ((100 + rng.below(3901)) * setup.slots)
  var crank = Spinner { rig: Rig(setup), period, load: rng.below(101) }
  crank.spin(3 * setup.slots + rng.below(setup.slots))
  crank
}

test "a dropped tooth makes no spark early, and none over a slot late" (seed: u32) {
  var rng = random.new(seed)
  for _ in 0..20 {
    var crank = cruising(edit rng)
    slots = crank.rig.driver.setup.slots
    settled = crank.rig.sparks().size
    crank.spin(1 + rng.below(3), is_sensed: false)
    crank.spin(slots)
    for spark in crank.rig.sparks()[settled..] {
      expect -0.2 < table_advance(crank) - crank.advance_of(spark) < 0.2 + 360.0 / F64(slots)
    }
  }
}

test "a lurch of up to a quarter costs no spark, and moves none by over half a slot" (seed: u32) {
  var rng = random.new(seed)
  for _ in 0..20 {
    var crank = cruising(edit rng)
    setup = crank.rig.driver.setup
    settled = crank.rig.sparks().size
    before = table_advance(crank)
    crank.period = crank.period * (80 + rng.below(46)) / 100
    after = table_advance(crank)
    crank.spin(3 * setup.slots)

    sparks = crank.rig.sparks()
    expect crank.rig.losses().is_empty() and sparks.size - settled >= 3 * setup.coils - 1
    half_slot = 180.0 / F64(setup.slots)
    for number in settled..sparks.size {
      advance = crank.advance_of(sparks[number])
      expect min(before, after) - half_slot < advance < max(before, after) + half_slot
      expect sparks[number].coil == (sparks[number - 1].coil + 1) % setup.coils
    }
  }
}

test "after a fault, sync and the sparks return at the end of the next full count" (seed: u32) {
  var rng = random.new(seed)
  for _ in 0..20 {
    setup = draw_setup(edit rng)
    var crank = draw_spinner(edit rng, setup)
    crank.spin(2 * setup.slots + rng.below(2 * setup.slots))
    match rng.below(4) {
      0 => {
        // The gap has no tooth to drop.
        if (crank.passed.size + 1) % setup.slots == 0 { crank.spin(1) }
        crank.spin(1 + rng.below(2) * rng.below(setup.slots), is_sensed: false)
      }
      1 => crank.pause(2 * crank.period + rng.below(700_000))
      2 => crank.period = crank.period * (250 + rng.below(50)) / 100
      else => crank.spin_through(draw_burst(edit rng, crank.period, most: setup.slots / 4 - 1))
    }

    // The wheel needs a few good teeth to see a gap, and then it counts to the next.
    latest = (crank.passed.size + 5).round_up(setup.slots) + setup.slots
    crank.spin(5 * setup.slots)
    expect crank.rig.losses().size == 1 and crank.synced <= latest
    model.expect_every_spark(crank)
  }
}

// Half of the cranks start just too late to see the first gap, which makes the longest wait for
// sync.
test "one false pulse or dropped tooth is never reported as a failure to sync" (seed: u32) {
  var rng = random.new(seed)
  for run in 0..60 {
    var setup = draw_setup(edit rng)
    if run >= 40 { setup = with_allowance(edit rng, setup) }
    var crank = draw_spinner(edit rng, setup)
    crank.spin([setup.slots - 3, rng.below(setup.slots)][rng.below(2)], is_sensed: false)
    crank.spin(rng.below(4 * setup.slots))
    if rng.below(2) == 0 {
      crank.spin(1, is_sensed: false)
    } else {
      crank.spin_through([rng.below(crank.period)])
    }

    crank.spin(5 * setup.slots)
    expect crank.rig.driver.is_synced() and crank.rig.sync_failures().is_empty()
  }
}

// Each revolution has up to one fault more than the allowance, at teeth that are well apart. Only
// one tooth is ever dropped, and not in the first two revolutions with sync.
test "every forgiven fault is reported once, until one is over the allowance" (seed: u32) {
  var rng = random.new(seed)
  for _ in 0..20 {
    setup = with_allowance(edit rng, draw_stock_setup(edit rng))
    period = 60_000_000 / ((401 + rng.below(6000)) * setup.slots)
    clock = u32.wrap(-rng.below(10 * setup.slots * period))
    var crank = Spinner { rig: Rig(setup, clock), period }
    var wanted = List<Fault>(), excess: Tick? = none
    teeth = List.filled_by(5, number => 1 + 6 * number + rng.below(4))
    weak = teeth[rng.below(setup.fault_allowance + 1)]
    for turn in 2..10 {
      if excess is not none { break }
      for number in 0..rng.below(setup.fault_allowance + 2) {
        tooth = teeth[number]
        crank.spin(turn * setup.slots + tooth - crank.passed.size)
        fault = if turn < 4 or tooth != weak or rng.below(4) == 0 {
          at = crank.last_slot() + rng.below(period * 84 / 100)
          crank.false_pulse(at)
          Fault { kind: :false_pulse, at: clock +% Tick(at), tooth: tooth - 1 }
        } else {
          crank.spin(1, is_sensed: false)
          crank.spin(1)
          Fault { kind: :dropped_tooth, at: clock +% Tick(crank.last_slot()), tooth }
        }

        if number < setup.fault_allowance { wanted.push(fault) } else { excess = fault.at }
      }
    }

    crank.spin(setup.slots)
    expect crank.rig.faults() == wanted and crank.rig.losses().size == Int(excess is not none)
    expect crank.rig.losses().all(loss => loss.at == excess and loss.reason is :too_many_faults)
  }
}
