// How well the rev limiter works, on any wheel and with any limit, and on the simulated engine.

import random { Rng }

import ../engine { Controls }
import ../ignition { Setup }
import ../rig { Rig }
import ./helpers/engines { cranked, taxi }
import ./helpers/model
import ./helpers/spinner { Spinner, draw_setup, draw_spinner, draw_stock_setup, with_allowance }
import ./helpers/upsets { draw_upset, rough_run }

fn draw_limited(edit rng: Rng) -> Spinner {
  var setup = Setup { ..draw_setup(edit rng), rev_limit: 1000 + rng.below(9001) }
  if rng.below(2) == 0 { setup = with_allowance(edit rng, setup) }
  draw_spinner(edit rng, setup)
}

// The shortest steady period that isn't over the limit.
fn period_at_limit(setup: Setup) -> Int {
  limit = setup.rev_limit else panic("the setup has a limit")
  60_000_000.ceil_div(limit * setup.slots)
}

fn without_limit(crank: Spinner) -> Spinner {
  Spinner { ..crank, rig: Rig(Setup { ..crank.rig.driver.setup, rev_limit: none }) }
}

fn charges(crank: Spinner) -> Int { crank.rig.sparks().size + Int(crank.rig.is_charging()) }

// The slots are uneven, so a revolution is often within a few microseconds of the limit.
test "the limiter follows the revolutions, starts no charge while on, and changes nothing else" (
  seed: u32,
) {
  var rng = random.new(seed)
  for _ in 0..20 {
    var crank = draw_limited(edit rng)
    var free = without_limit(crank)
    setup = crank.rig.driver.setup
    spread = [1, period_at_limit(setup) / 25][rng.below(2)]
    var has_tripped = false
    for slot in 1..=10 * setup.slots {
      crank.period = period_at_limit(setup) - spread + rng.below(2 * spread + 1)
      free.period = crank.period
      was_limiting = crank.rig.driver.is_limiting()
      before = charges(crank)
      crank.spin(1)
      free.spin(1)
      expect not was_limiting or charges(crank) == before

      is_over = slot >= 2 * setup.slots and model.is_over_limit(crank, slot)
      expect crank.rig.driver.is_limiting() == is_over
      expect crank.rig.driver.rpm() == free.rig.driver.rpm()
      has_tripped = has_tripped or is_over
      expect has_tripped or crank.rig.sparks() == free.rig.sparks()
    }

    expect crank.rig.losses().is_empty() and crank.rig.faults().is_empty()
    crank.expect_limits_kept()
    _ = model.expect_sparks_timed(crank)
  }
}

test "once an engine is back within its limit, it gets every spark that it has time for" (
  seed: u32,
) {
  var rng = random.new(seed)
  for _ in 0..20 {
    var crank = draw_limited(edit rng)
    setup = crank.rig.driver.setup
    crank.period = period_at_limit(setup)
    crank.spin(rng.below(4 * setup.slots))
    crank.period -= 1 + rng.below(crank.period / 12)
    crank.spin(3 * setup.slots + rng.below(setup.slots))
    expect crank.rig.driver.is_limiting()

    crank.period = period_at_limit(setup)
    crank.spin(5 * setup.slots)
    model.expect_every_spark(crank)
    crank.expect_limits_kept()
  }
}

// Half of the faults are beside the gap. Some are forgiven, and others cost sync.
test "an engine that stays over its limit gets no spark, through false pulses and dropped teeth" (
  seed: u32,
) {
  var rng = random.new(seed)
  for _ in 0..20 {
    var crank = draw_limited(edit rng)
    slots = crank.rig.driver.setup.slots
    crank.period = period_at_limit(crank.rig.driver.setup) - 1 - rng.below(2) * rng.below(20)
    for turn in 1..12 {
      place = [rng.below(slots - 2) - slots / 2, rng.below(4) - 2][rng.below(2)]
      crank.spin(max(turn * slots + place - crank.passed.size, 0))
      match rng.below(4) {
        0 => crank.spin(1, is_sensed: false)
        1 => crank.spin_through([rng.below(crank.period)])
        else => {}
      }
    }

    expect crank.rig.sparks().is_empty() and not crank.rig.is_charging()
  }
}

// A revolution takes a whole number of microseconds, or is at least one from the limit's. Any other
// is timed as over the limit in some turns and not in others, even on a sound wheel.
test "at a steady speed, a weak tooth doesn't change what the limiter decides" (seed: u32) {
  var rng = random.new(seed)
  for _ in 0..40 {
    limit = [1000 + rng.below(9001), 1000 * (1 + rng.below(10))][rng.below(2)]
    setup = Setup { ..with_allowance(edit rng, draw_stock_setup(edit rng)), rev_limit: limit }
    nanos = [
      1000 * (60_000_000 / limit + rng.below(5) - 2),
      60_000_000_000.ceil_div(limit) + 1000 + rng.below(2000),
      60_000_000_000 / limit - 1000 - rng.below(2000),
    ][rng.below(3)]

    weak = [0, 0, 0, 1, setup.slots - 2, rng.below(setup.slots - 1)][rng.below(6)]
    rarity = 1 + rng.below(3)
    var crank = Spinner { rig: Rig(setup), period: 0 }
    for slot in 1..12 * setup.slots {
      crank.period = slot * nanos / (1000 * setup.slots) - crank.last_slot()
      is_weak = slot >= 4 * setup.slots and slot % setup.slots == weak
      crank.spin(1, is_sensed: not is_weak or rng.below(rarity) > 0)
      is_over = slot >= 2 * setup.slots and limit * nanos < 60_000_000_000
      expect crank.rig.driver.is_limiting() == is_over
    }

    expect crank.rig.losses().is_empty()
  }
}

// A fault that mustn't fire a coil twice, and sometimes a revolution or two for the limiter to
// change.
fn upset_or_pulse(edit crank: Spinner, edit rng: Rng) {
  if rng.below(3) > 0 { return draw_upset(edit rng).happen_to(edit crank) }
  crank.spin(2)
  crank.spin_through([rng.below(crank.period)])
  crank.spin(crank.rig.driver.setup.slots)
}

// The first slot at which a coil was still charging a third of a turn after the last that had sync,
// or else the end of the run.
fn overlong_charge(crank: Spinner) -> Int {
  for number, spark in crank.rig.sparks() {
    reading = crank.readings[crank.readings.partition_point(each => each.sparks <= number) - 1]
    slot = reading.slot + crank.rig.driver.setup.slots / 3
    if crank.passed.get(slot) is some(at) and at <= spark.at { return slot }
  }

  crank.passed.size
}

fn synced_slots(crank: Spinner, until: Int) -> List<Int> {
  crank.readings.map(each => each.slot).filter(slot => slot < until)
}

test "a rev limit changes no sync or report, and keeps the coils' limits, through faults" (
  seed: u32,
) {
  var rng = random.new(seed)
  for run in 0..40 {
    rev_limit = 1000 + rng.below(6000)
    var same = copy rng
    free = rough_run(edit same, forgives: run >= 20, upset_or_pulse)
    limited = rough_run(edit rng, forgives: run >= 20, upset_or_pulse, rev_limit)
    limited.expect_limits_kept()
    _ = model.expect_sparks_timed(limited)
    expect limited.rig.losses().first() == free.rig.losses().first()

    // A count is abandoned for a coil that's still charging, so the two can part after that loss.
    until = min(overlong_charge(free), overlong_charge(limited))
    expect synced_slots(limited, until) == synced_slots(free, until)
    if until == free.passed.size {
      expect limited.rig.losses() == free.rig.losses() and limited.rig.faults() == free.rig.faults()
    }
  }
}

test "the limiter holds a four at full throttle to within a tenth of its limit" {
  var engine = cranked(Setup { ..taxi(2, slots: 60), rev_limit: 2000 }), lamp = Set<Bool>()
  engine.run(2s, Controls { load: 100 })
  for _ in 0..3000 {
    engine.run(1ms, Controls { load: 100 })
    expect 1800.0 < engine.rpm < 2200.0
    lamp.add(engine.is_limiting())
  }

  expect lamp.size == 2 and engine.losses().is_empty()
}

test "a four at full throttle overshoots a limit of 1,000 by about a quarter" {
  var engine = cranked(Setup { ..taxi(2), rev_limit: 1000 }), peak = 0.0
  engine.run(2s, Controls { load: 100 })
  for _ in 0..3000 {
    engine.run(1ms, Controls { load: 100 })
    peak = max(peak, engine.rpm)
  }

  expect 1240.0 < peak < 1270.0 and engine.losses().is_empty()
}

test "with no limit, a four at full throttle runs away" {
  var engine = cranked(taxi(2, slots: 60))
  engine.run(5s, Controls { load: 100 })
  expect engine.rpm > 3600.0 and engine.losses().is_empty() and not engine.is_limiting()
}
