// With good teeth at a steady speed, the sparks do come.

import random

import ../ignition { CoilCount, Setup, Slots, degree }
import ../rig { Rig, Spark }
import ./helpers/model
import ./helpers/spinner { Spinner, draw_setup, draw_spinner }

// A charge has to wait for a tooth within 150 degrees of top dead center. On a coarse wheel, the
// gap can make that tooth late enough to shorten the dwell.
fn Spinner.turn_began(self, spark: Spark) -> Int {
  earliest = 360.0 * @revolution_of(spark) - 150.0
  slot = @passed.partition_point(at => @degrees_at(at, spark.coil) < earliest)
  @passed[if (slot + 1) % @rig.driver.setup.slots == 0 { slot + 1 } else { slot }]
}

test "at a steady speed every coil fires once a revolution, at the table's angle" {
  slots: Slots = each(18, 36, 60)
  coils: CoilCount = each(1..=4)
  top_dead_center = each(0, 15, 65, 359) * degree
  (rpm, advance) = each((100, 4.0), (1250, 13.0), (4000, 34.0))
  setup = Setup { slots, coils, top_dead_center, timer_latency: 5 }
  var spinner = Spinner { rig: Rig(setup), period: 60_000_000 / (rpm * slots) }
  spinner.spin(8 * slots)

  sparks = spinner.rig.sparks().filter(spark => spark.at > spinner.passed[3 * slots])
  expect sparks.size >= 5 * coils - 1 and spinner.rig.losses().is_empty()
  for i, spark in sparks {
    expect (spinner.advance_of(spark) - advance).abs() < 0.5
    start = max(spark.at - 3000, spinner.turn_began(spark))
    expect (spark.charged_from - start).abs() < 30
    expect spark.coil == (sparks[0].coil + i) % coils
  }
}

test "a V8 that has no time for the whole dwell shortens it, and keeps its timing" {
  setup = Setup { slots: 36, coils: 4, top_dead_center: 50 * degree, timer_latency: 5 }
  var spinner = Spinner { rig: Rig(setup), period: 250 }
  spinner.spin(10 * 36)
  for spark in spinner.rig.sparks().last_items(24) {
    expect (spinner.advance_of(spark) - 35.0).abs() < 0.5
    expect 2200 < spark.at - spark.charged_from <= 2270
  }
}

// Spins a wheel until its sparks have settled, and counts them for five revolutions.
fn settled_sparks(setup: Setup, rpm: Int, millivolts: Int) -> Int {
  period = 60_000_000 / (rpm * setup.slots)
  var crank = Spinner { rig: Rig(setup), period, millivolts: u16(millivolts) }
  crank.spin(11 * setup.slots)
  model.expect_every_spark(crank)
  crank.rig.sparks().count(spark => 4.0 <= crank.revolution_of(spark) < 9.0)
}

test "with the stock tables no spark is missed, up to 4,000 rpm on any battery" {
  slots: Slots = each(18, 24, 36, 60)
  coils: CoilCount = each(1..=4)
  setup = Setup { slots, coils, top_dead_center: each(11, 100, 135) * degree }
  for millivolts in 6000..=16_000 by 2000 {
    fastest = if millivolts >= 12_000 { 6500 } else { 4000 }
    for rpm in 250..=fastest by 625 { expect settled_sparks(setup, rpm, millivolts) == 5 * coils }
  }
}

// Half the dwell fits between two sparks, but not between the tooth that ends a turn and the end of
// the next. So if a skipped coil kept its turn to the end, every later spark would be lost too.
test "a fast V8 gets over a skipped spark" {
  (slots, degrees, rpm, millivolts) = each((18, 11, 5800, 12_000), (36, 11, 6400, 10_000))
  setup = Setup { slots, coils: 4, top_dead_center: degrees * degree }
  expect settled_sparks(setup, rpm, millivolts) == 20
}

// Half the dwell takes 120 degrees, and a turn comes every 90.
test "a V8 with no time for all of its sparks still gets some" {
  setup = Setup { slots: 36, coils: 4, top_dead_center: 45 * degree }
  expect settled_sparks(setup, rpm: 5700, millivolts: 6000) == 12
}

// Just over these speeds, each spark is a little later than the last. So the first miss takes many
// revolutions to come.
test "a V8 on a weak battery starts to miss at the speeds that README.md gives" {
  (millivolts, timer_latency, rpm) =
    each((6000, 100, 4200), (9000, 100, 5800), (6000, 0, 4300), (9000, 0, 6000))
  setup = Setup {
    slots: 36,
    coils: 4,
    top_dead_center: 45 * degree,
    timer_latency: u16(timer_latency),
  }

  (change, is_missing) = each((-100, false), (100, true))
  period = 60_000_000 / ((rpm + change) * 36)
  var crank = Spinner { rig: Rig(setup), period, millivolts: u16(millivolts) }
  crank.spin(56 * 36)
  sparks = crank.rig.sparks().count(spark => 4.0 <= crank.revolution_of(spark) < 54.0)
  expect (sparks < 200) == is_missing
}

test "any engine gets every spark that it has time for" (seed: u32) {
  var rng = random.new(seed)
  for _ in 0..20 {
    setup = draw_setup(edit rng)
    var crank = draw_spinner(edit rng, setup)
    crank.spin(6 * setup.slots)
    expect crank.synced == 2 * setup.slots and crank.rig.losses().is_empty()
    model.expect_every_spark(crank)
    crank.expect_limits_kept()
  }
}
