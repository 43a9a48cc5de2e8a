// A wheel that tests spin by a script. It remembers where the crank really was, to judge sparks by.

import ./ignition { Coil, Load }
import ./rig { Rig, Spark }

// `passed` has the time at which each slot went by the sensor, whether or not it had a tooth.
pub data Spinner {
  rig: Rig,
  period: Int,
  millivolts: u16 = 14_000,
  load: Load = 50,
  passed: List<Int> = [0],
}

pub fn Spinner.pulse(edit self, at: Int) {
  @rig.run_until(max(at + 5, @rig.now()))
  @rig.tooth(at, @millivolts, @load)
}

pub fn Spinner.last_slot(self) -> Int { @passed[@passed.size - 1] }

// Slot 0 has the first tooth after the gap.
pub fn Spinner.spin(edit self, slots: Int, is_sensed: Bool = true) {
  for _ in 0..slots {
    at = @last_slot() + @period
    @passed.push(at)
    if is_sensed and @passed.size % @rig.driver.setup.slots != 0 { @pulse(at) }
  }
}

// The degrees that the crank has turned since a coil's first top dead center.
pub fn Spinner.degrees_at(self, time: Int, coil: Coil) -> F64 {
  setup = @rig.driver.setup
  slot = @passed.partition_point(at => at <= time) - 1
  part = if @passed.get(slot + 1) is some(next) {
    F64(time - @passed[slot]) / F64(next - @passed[slot])
  } else {
    0.0
  }

  first = F64(setup.top_dead_center) / 100.0 + 360.0 * F64(coil) / F64(setup.coils)
  (F64(slot) + part) * 360.0 / F64(setup.slots) - first
}

pub fn Spinner.revolution_of(self, spark: Spark) -> F64 {
  (@degrees_at(spark.at, spark.coil) / 360.0 + 0.5).floor()
}

pub fn Spinner.advance_of(self, spark: Spark) -> F64 {
  360.0 * @revolution_of(spark) - @degrees_at(spark.at, spark.coil)
}

pub fn Spinner.pause(edit self, micros: Int) {
  @period += micros
  @spin(1)
  @period -= micros
}

pub fn Spinner.expect_limits_kept(self) {
  var fired_in = [-9.0; 4]
  for spark in @rig.sparks() {
    expect spark.at - spark.charged_from <= @rig.driver.setup.charge_limit
    expect @revolution_of(spark) > fired_in[spark.coil]
    fired_in[spark.coil] = @revolution_of(spark)
  }
}
