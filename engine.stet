// An old low-compression engine for the driver to run, with cylinders of about 0.64 liters. It's a
// sketch, made to give a crank that lurches as a real one does, and it can't turn backward.

pub module

import math { pi }

import ./ignition {
  Coil, DwellOverLimit, Fault, Load, Setup, SyncFailure, SyncLoss, Tick, WheelTooCoarse, degree,
}
import ./rig { Rig }

pub data Controls {
  starter: Bool = false,
  has_fuel: Bool = true,
  load: Load = 10,

  // The battery's voltage at rest. The starter pulls it down.
  battery_millivolts: u16 = 12_600,
  is_sensor_connected: Bool = true,

  // The number of a tooth that gives no pulse. The first after the gap is 0.
  chipped_tooth: Int? = none,

  // Whether the sensor's wire picks up a false pulse just after every spark.
  has_leaky_leads: Bool = false,
}

// A spark, as a timing light would show it. Times are in microseconds, and `advance` is in degrees.
pub data Firing { at: Int, coil: Coil, advance: F64, rpm: F64, charge: Int, has_lit: Bool }

// `burned` is the fraction of the mixture that has burned.
type Cylinder { is_lit: Bool = false, burned: F64 = 0.0 }

pub type Engine {
  rig: Rig,
  cylinders: List<Cylinder>,

  // The degrees that the crank has turned since the first tooth after the gap, and its speed.
  angle: F64,
  pub readonly rpm: F64 = 0.0,
  pub readonly firings: List<Firing> = [],

  // The microseconds that were asked for, and haven't been simulated yet.
  owed: Int = 0,

  // The times of the pulses that the driver hasn't had yet, in order.
  pulses: List<Int> = [],
}

// The microseconds in one step of the simulation. A tooth is handled at the end of its step, so its
// interrupt is up to this late.
const step = 40

// The microseconds from a spark to its false pulse, which puts that in a later step.
const leak_delay = 50

// These are for each cylinder, in SI units.
const inertia = 0.08
const starter_torque = 45.0
const friction = 5.0
const displacement = 0.000_64
const compression_ratio = 7.5
const atmosphere = 101_000.0

// The crank starts at rest at `angle`, and the board's clock starts at `clock`.
pub fn Engine.new(setup: Setup, angle: ignition.Angle = 0, clock: Tick = 0) -> Engine
    fails DwellOverLimit | WheelTooCoarse uses nothing {
  cylinders = List.filled(2 * setup.coils, Cylinder {})
  Engine { rig: Rig(setup, clock), cylinders, angle: F64(angle) / F64(degree) }
}

pub fn Engine.now(self) -> Int uses nothing { @rig.now() }
pub fn Engine.is_synced(self) -> Bool uses nothing { @rig.driver.is_synced() }
pub fn Engine.is_limiting(self) -> Bool uses nothing { @rig.driver.is_limiting() }
pub fn Engine.losses(self) -> [SyncLoss] uses nothing { @rig.losses() }
pub fn Engine.sync_failures(self) -> [SyncFailure] uses nothing { @rig.sync_failures() }
pub fn Engine.faults(self) -> [Fault] uses nothing { @rig.faults() }

// Time passes in steps of 40 microseconds, and what's left over is added to the next run.
pub fn Engine.run(edit self, time: Duration, controls: Controls) uses nothing {
  @owed += max(time.micros(), 0)
  for _ in 0..@owed / step { @take_step(controls) }
  @owed %= step
}

fn Engine.take_step(edit self, controls: Controls) {
  millivolts = @battery_millivolts(controls)
  seconds = F64(step) / 1e6
  acceleration = @torque(controls) / (inertia * F64(@cylinders.size))
  @rpm = max(0.0, @rpm + acceleration * seconds * 30.0 / pi)

  began = @now()
  before = @angle
  sweep = 6.0 * @rpm * seconds
  @angle += sweep
  @rig.run_until(began + step)
  if @tooth_since(before, controls.chipped_tooth) is some(tooth) {
    delay = (F64(step) * (tooth - before) / sweep).to_int_clamped(0, step)
    @pulses.push(began + delay)
    @pulses.sort()
  }

  while @pulses.first() is some(at) and at <= @now() {
    @pulses.remove(0)
    if controls.is_sensor_connected { @rig.tooth(at, millivolts, controls.load) }
  }

  @burn(seconds, sweep)
  while @rig.sparks().get(@firings.size) is some(spark) {
    angle = before + sweep * F64(spark.at - began) / F64(step)
    @ignite(spark, angle, millivolts, controls.has_fuel)
    if controls.has_leaky_leads { @pulses.push(spark.at + leak_delay) }
  }
}

// The angle of the tooth that has just passed, if one has.
fn Engine.tooth_since(self, before: F64, chipped: Int?) -> F64? {
  slots = @rig.driver.setup.slots
  pitch = 360.0 / F64(slots)
  slot = (@angle / pitch).floor()
  if slot == (before / pitch).floor() { return none }
  number = slot.to_int() else panic("the crank's angle is finite")
  if (number + 1) % slots == 0 or number % slots == chipped { none } else { slot * pitch }
}

// The degrees, from -360 to 360, that a cylinder is past the top of its compression stroke.
// Cylinders are numbered in firing order.
fn Engine.phase(self, cylinder: Int, angle: F64) -> F64 {
  first = F64(@rig.driver.setup.top_dead_center) / F64(degree)
  past = angle - first - 720.0 * F64(cylinder) / F64(@cylinders.size)
  past - 720.0 * (past / 720.0).round()
}

// A coil sparks two cylinders, of which one is compressing and the other is emptying.
fn Engine.ignite(edit self, spark: rig.Spark, angle: F64, millivolts: u16, has_fuel: Bool) {
  is_first = @phase(spark.coil, angle).abs() <= 180.0
  cylinder = if is_first { spark.coil } else { spark.coil + @rig.driver.setup.coils }
  charge = spark.at - spark.charged_from

  // A spark takes about 20 volt-milliseconds of charge.
  has_lit = has_fuel and charge * millivolts >= 20_000_000
  if has_lit { @cylinders[cylinder].is_lit = true }
  advance = -@phase(cylinder, angle)
  @firings.push(Firing { at: spark.at, coil: spark.coil, advance, rpm: @rpm, charge, has_lit })
}

// A flame spreads by itself, and faster as the pistons stir the mixture.
fn Engine.burn(edit self, seconds: F64, sweep: F64) {
  for number in 0..@cylinders.size {
    if @phase(number, @angle).abs() > 180.0 { @cylinders[number] = Cylinder {} }
    edit cylinder = @cylinders[number]
    if cylinder.is_lit {
      cylinder.burned = min(1.0, cylinder.burned + seconds / 0.02 + sweep / 70.0)
    }
  }
}

fn Engine.torque(self, controls: Controls) -> F64 {
  // A slow engine fills its cylinders even past a closed throttle.
  throttle = 0.15 + 0.85 * F64(controls.load) / 100.0
  intake = atmosphere * max(throttle, 1.0 / (1.0 + @rpm / 150.0))
  var torque = 0.0
  for number, cylinder in @cylinders {
    phase = @phase(number, @angle).to_radians()
    if phase.abs() <= pi {
      volume = 1.0 + (compression_ratio - 1.0) * (1.0 - phase.cos()) / 2.0
      pressure = intake * (compression_ratio / volume).pow(1.3) * (1.0 + 2.5 * cylinder.burned)
      torque += (pressure - atmosphere) * displacement / 2.0 * phase.sin()
    }
  }

  // Pumping, oil and the road all take more as the engine speeds up.
  drag = friction + @rpm / 200.0 + (@rpm / 1000.0).powi(2)
  torque + F64(@cylinders.size) * (starter_torque * @starter_effort(controls) - drag)
}

// The starter's current, as a fraction of what it would take if it were held still on 12 volts.
fn Engine.starter_effort(self, controls: Controls) -> F64 {
  if not controls.starter { return 0.0 }
  max(0.0, F64(controls.battery_millivolts) / 12_000.0 - @rpm / 250.0)
}

// The starter drags the voltage down, and the generator holds it up once the engine runs.
fn Engine.battery_millivolts(self, controls: Controls) -> u16 {
  if @rpm > 500.0 { return 14_000 }
  sag = 4500.0 * @starter_effort(controls)
  u16((F64(controls.battery_millivolts) - sag).to_int_clamped(0, 65_535))
}
