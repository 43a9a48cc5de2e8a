// At a steady speed, one false pulse never brings a spark more than three slots ahead of the
// table's angle, and costs only the sparks until sync returns.

import random

import ../ignition { Coil, CoilCount, Load, Setup, degree }
import ../rig { Rig, Spark }
import ../tables
import ./helpers/model
import ./helpers/spinner { Spinner, draw_stock_setup, with_allowance }

// A crank that takes `revolution` microseconds for every turn.
data Cruise { setup: Setup, revolution: Int, millivolts: u16 = 14_000, load: Load = 50 }

fn Cruise.time_of(self, slot: Int) -> Int { slot * @revolution / @setup.slots }

fn Cruise.run(self, false_pulse: Int?, revolutions: Int = 7) -> Spinner {
  var spinner = Spinner { rig: Rig(@setup), period: 0, millivolts: @millivolts, load: @load }
  for slot in 1..=revolutions * @setup.slots {
    spinner.period = @time_of(slot) - spinner.last_slot()
    if false_pulse is some(at) and spinner.last_slot() <= at < @time_of(slot) {
      spinner.false_pulse(at)
    }

    spinner.spin(1)
  }

  spinner
}

fn six_at(period: Int) -> Cruise {
  setup = Setup { slots: 36, coils: 3, top_dead_center: 60 * degree, timer_latency: 0 }
  Cruise { setup, revolution: 36 * period }
}

// A coil's sparks in the revolution that has this top dead center.
fn Cruise.sparks_for(self, rig: Rig, coil: Coil, top_dead_center: Int) -> List<Spark> {
  rig.sparks().filter(spark => {
    spark.coil == coil and 2 * (spark.at - top_dead_center).abs() < @revolution
  })
}

test "a false pulse doesn't fire the next coil of a six early" {
  (period, pulse, coil, top_dead_center, earliest) = each(
    (1000, 111_650, 1, 126_000, 121_200),
    (1000, 140_650, 0, 150_000, 145_200),
    (1000, 143_600, 0, 150_000, 145_200),
    (400, 43_860, 1, 50_400, 47_827),
  )

  six = six_at(period)
  for spark in six.sparks_for(six.run(pulse).rig, coil, top_dead_center) {
    expect spark.at >= earliest
  }
}

test "a coil that's charging at a false pulse fires once, and the sparks return" {
  six = six_at(1000)
  rig = six.run(111_200).rig
  sparks = six.sparks_for(rig, 0, 114_000)
  expect sparks.size == 1 and sparks[0].at - sparks[0].charged_from <= 9000
  expect rig.losses().size == 1
  expect rig.sparks().filter(spark => spark.at >= 184_201)
    == six.run(none).rig.sparks().filter(spark => spark.at >= 184_201)
}

test "with no false pulse, a six fires every 12,000 us" {
  rig = six_at(1000).run(none).rig
  expect rig.sparks().size == 15 and rig.losses().is_empty()
  for i, spark in rig.sparks() {
    at = 76_201 + 12_000 * i
    expect spark == Spark { coil: i % 3, charged_from: at - 3000, at }
  }
}

// The pulse comes during a charge whose spark is due just after the gap.
test "after a false pulse, the sparks return at the end of the next full count" {
  rig = six_at(400).run(41_460).rig
  expect rig.sparks().first_where(spark => spark.charged_from > 41_460)?.charged_from == 57_605
}

fn Cruise.expect_nothing_early(self, spinner: Spinner) {
  spinner.expect_limits_kept()
  expect spinner.rig.losses().size <= 1

  wanted = tables.advance_at(@setup.advance, 60_000_000 / @revolution, @load)
  earliest = F64(wanted) / 100.0 + 3.0 * 360.0 / F64(@setup.slots)
  for spark in spinner.rig.sparks() { expect spinner.advance_of(spark) <= earliest }
}

fn Cruise.expect_harmless(self, false_pulse: Int) {
  spinner = @run(false_pulse)
  @expect_nothing_early(spinner)

  // The wheel needs a few good teeth to see a gap, and then it counts to the next.
  gap = (false_pulse * @setup.slots / @revolution + 5).round_up(@setup.slots)
  expect @run(false_pulse, revolutions: gap / @setup.slots + 1).rig.driver.is_synced()

  // Making no sparks would be one way to make no early ones. The model needs even slots.
  if @has_time_for_every_spark() { @expect_few_missed(spinner, false_pulse) }
  even = Cruise { ..self, revolution: @revolution - @revolution % @setup.slots }
  model.expect_every_spark(even.run(false_pulse))
}

// A turn lasts at least 90 degrees, even if the gap of a coarse wheel delays it.
fn Cruise.has_time_for_every_spark(self) -> Bool {
  tables.dwell_at(@setup.dwell, @millivolts) / 2 + 2 * @setup.timer_latency + 50 <= @revolution / 4
}

// A coil may miss only the sparks that were due from the pulse until sync returned.
fn Cruise.expect_few_missed(self, spinner: Spinner, false_pulse: Int) {
  for coil in 0..@setup.coils {
    angle = (@setup.top_dead_center + coil * 360 * degree / @setup.coils) % (360 * degree)
    for turn in 2..7 {
      top = turn * @revolution + angle * @revolution / (360 * degree)
      is_before = 2 * @revolution + @revolution / 4 <= top <= false_pulse - @revolution / 12
      is_after = @time_of(spinner.synced) + @revolution / 4 <= top <= 13 * @revolution / 2
      if is_before or is_after { expect @sparks_for(spinner.rig, coil, top).size == 1 }
    }
  }
}

test "no false pulse on a 36-1 wheel brings a spark over three slots early" {
  coils: CoilCount = each(2..=4)
  period = each(2400, 1000, 400, 278)
  setup = Setup { slots: 36, coils, top_dead_center: 180 * degree / coils, timer_latency: 0 }
  cruise = Cruise { setup, revolution: 36 * period }
  for slot in 108..144 {
    for percent in [30, 51, 60, 66, 70, 90] {
      cruise.expect_harmless(cruise.time_of(slot) + period * percent / 100)
    }
  }
}

// The draws are even, since the harm is in the middle of most ranges. A charge limit of 7,000 us is
// the least that the stock dwell allows.
test "no false pulse on any engine brings a spark over three slots early" (seed: u32) {
  var rng = random.new(seed)
  slots = [18, 20, 24, 36, 45, 60, 90, 120][rng.below(8)]
  timer_latency = u16(100 * rng.below(2))
  setup = Setup {
    slots,
    coils: 1 + rng.below(4),
    top_dead_center: rng.below(360 * degree),
    charge_limit: timer_latency + [7000, 8900][rng.below(2)],
    timer_latency,
  }

  cruise = Cruise {
    setup,
    revolution: 60_000_000 / (100 + rng.below(6400)),
    millivolts: u16(5000 + rng.below(12_000)),
    load: rng.below(101),
  }

  // Pulses fall anywhere from the first tooth on, and more thickly around a gap.
  for _ in 0..8 {
    cruise.expect_harmless(rng.below(4 * cruise.revolution))
    gap = (1 + rng.below(4)) * cruise.revolution
    cruise.expect_harmless(gap - cruise.time_of(5) + rng.below(cruise.time_of(6)))
  }
}

// At about 400 rpm, one tooth's period can be fast enough for forgiving, and the next too slow.
test "no false pulse at any allowance brings a spark over three slots early" (seed: u32) {
  var rng = random.new(seed)
  cruise = Cruise {
    setup: with_allowance(edit rng, draw_stock_setup(edit rng)),
    revolution: [
      60_000_000 / (100 + rng.below(6400)),
      149_900 + rng.below(200),
      150_000 + rng.below(9000),
    ][rng.below(3)],
    millivolts: u16(5000 + rng.below(12_000)),
    load: rng.below(101),
  }

  for _ in 0..8 {
    cruise.expect_nothing_early(cruise.run(rng.below(4 * cruise.revolution)))
    near_gap = 3 * cruise.revolution - cruise.time_of(5) + rng.below(cruise.time_of(6))
    cruise.expect_nothing_early(cruise.run(near_gap))
  }
}
