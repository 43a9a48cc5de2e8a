// A wheel that tests spin by a script. It remembers where the crank really was, to judge sparks by.

import random

import ../../ignition { Coil, Load, Setup, degree }
import ../../rig { Rig, Spark }

// A pulse after which the driver had sync. `sparks` is how many had come before it.
pub data Reading { slot: Int, millivolts: u16, load: Load, sparks: Int, is_sound: Bool }

// `passed` has the time at which each slot went by the sensor, whether or not it had a tooth.
pub data Spinner {
  rig: Rig,
  period: Int,
  millivolts: u16 = 14_000,
  load: Load = 50,
  passed: List<Int> = [0],

  // The microseconds from a tooth's capture to its interrupt.
  tooth_latency: Int = 5,

  // The slot at which the driver last gained sync.
  synced: Int = 0,
  readings: List<Reading> = [],

  // The last slot that had a false pulse or a dropped tooth, or a lurch that was taken for one.
  spoiled: Int = 0,
}

pub fn Spinner.false_pulse(edit self, at: Int) {
  @spoiled = @passed.size
  @pulse(at)
}

fn Spinner.pulse(edit self, at: Int) {
  @rig.run_until(max(at + @tooth_latency, @rig.now()))
  was_synced = @rig.driver.is_synced()
  sparks = @rig.sparks().size
  faults = @rig.faults().size
  @rig.tooth(at, @millivolts, @load)
  if @rig.faults().size > faults { @spoiled = max(@spoiled, @passed.size - 1) }
  if not @rig.driver.is_synced() { return }

  slot = @passed.size - 1
  if not was_synced { @synced = slot }
  @readings.push(Reading {
    slot,
    millivolts: @millivolts,
    load: @load,
    sparks,
    is_sound: @is_sound(),
  })
}

// Whether the driver can know where the crank is: the last gap looked like one, and the sensor has
// been right since a few teeth before it.
fn Spinner.is_sound(self) -> Bool {
  first = @passed.size - 1 - (@passed.size - 1) % @rig.driver.setup.slots
  @spoiled < first - 6
    and 2 * (@passed[first] - @passed[first - 2]) >= 3 * (@passed[first - 2] - @passed[first - 3])
}

pub fn Spinner.last_slot(self) -> Int { @passed[@passed.size - 1] }

// Slot 0 has the first tooth after the gap.
pub fn Spinner.spin(edit self, slots: Int, is_sensed: Bool = true) {
  for _ in 0..slots {
    at = @last_slot() + @period
    @passed.push(at)
    if @passed.size % @rig.driver.setup.slots == 0 { continue }
    if is_sensed { @pulse(at) } else { @spoiled = @passed.size - 1 }
  }
}

// Spins on while false pulses come, at these delays after the last slot.
pub fn Spinner.spin_through(edit self, delays: [Int]) {
  began = @last_slot()
  for delay in delays.sorted() {
    while @last_slot() + @period <= began + delay { @spin(1) }
    @false_pulse(began + delay)
  }

  @spin(1)
}

// The degrees that the crank has turned since a coil's first top dead center.
pub fn Spinner.degrees_at(self, time: Int, coil: Coil) -> F64 {
  setup = @rig.driver.setup
  slot = @passed.partition_point(at => at <= time) - 1
  part = if @passed.get(slot + 1) is some(next) {
    F64(time - @passed[slot]) / F64(next - @passed[slot])
  } else {
    0.0
  }

  first = F64(setup.top_dead_center) / 100.0 + 360.0 * F64(coil) / F64(setup.coils)
  (F64(slot) + part) * 360.0 / F64(setup.slots) - first
}

pub fn Spinner.revolution_of(self, spark: Spark) -> F64 {
  (@degrees_at(spark.at, spark.coil) / 360.0 + 0.5).floor()
}

pub fn Spinner.advance_of(self, spark: Spark) -> F64 {
  360.0 * @revolution_of(spark) - @degrees_at(spark.at, spark.coil)
}

pub fn Spinner.pause(edit self, micros: Int) {
  @period += micros
  @spin(1)
  @period -= micros
}

pub fn Spinner.expect_no_overcharge(self) {
  for spark in @rig.sparks() {
    expect spark.at - spark.charged_from <= @rig.driver.setup.charge_limit
  }
}

pub fn Spinner.expect_limits_kept(self) {
  @expect_no_overcharge()
  var fired_in = [-9.0; 4]
  for spark in @rig.sparks() {
    expect @revolution_of(spark) > fired_in[spark.coil]
    fired_in[spark.coil] = @revolution_of(spark)
  }
}

// Any wheel, coils and mounting, with the stock tables. Coarse wheels are drawn more often, since
// one slot matters more to them.
pub fn draw_stock_setup(edit rng: random.Rng) -> Setup {
  wheels = [18, 20, 24, 25, 30, 32, 36, 40, 45, 48, 50, 60, 72, 75, 80, 90, 96, 100, 120]
  Setup {
    slots: wheels[rng.below([3, wheels.size, wheels.size][rng.below(3)])],
    coils: 1 + rng.below(4),
    top_dead_center: rng.below(360 * degree),
    timer_latency: [u16(0), 5, 100][rng.below(3)],
  }
}

// The same, with other coils, limits and advances too. The charge limit is often the least that the
// dwell allows.
pub fn draw_setup(edit rng: random.Rng) -> Setup {
  var setup = draw_stock_setup(edit rng)
  longest = [500, 2000, 7000, 7000, 20_000, 90_000][rng.below(6)]
  for edit dwell in setup.dwell { dwell = dwell * longest / 7000 }
  if rng.below(4) == 0 { setup.timer_latency = u16(rng.below(2000)) }

  spare = [0, longest / 4, 3 * longest, 100_000][rng.below(4)]
  setup.charge_limit = min(longest + setup.timer_latency + spare, 100_000)
  if rng.below(2) == 0 {
    for edit row in setup.advance {
      for edit cell in row { cell = rng.below(61) - 10 }
    }
  }

  setup
}

// The same setup with a fault allowance, on a wheel that's fine enough for one.
pub fn with_allowance(edit rng: random.Rng, setup: Setup) -> Setup {
  slots = if setup.slots >= 36 { setup.slots } else { [36, 36, 60, 120][rng.below(4)] }
  Setup { ..setup, slots, fault_allowance: [1, 2, 3, 4, 4, 4][rng.below(6)] }
}

// A crank at any speed from 60 to 7,000 rpm, and often a cranking one, with any battery and load.
// Its teeth are often handled as late as its timers.
pub fn draw_spinner(edit rng: random.Rng, setup: Setup) -> Spinner {
  rpm = 60 + rng.below([400, 6941, 6941][rng.below(3)])
  Spinner {
    rig: Rig(setup, clock: u32.wrap(-rng.below(1_000_000))),
    period: 60_000_000 / (rpm * setup.slots),
    millivolts: u16(5000 + rng.below(12_000)),
    load: rng.below(101),
    tooth_latency: [5, setup.timer_latency, rng.below(setup.timer_latency + 1)][rng.below(3)],
  }
}
