import ./ignition { CoilCount }
import ./tests/helpers/engines { cranked, taxi }

fn running_six() -> Engine {
  var engine = cranked(Setup { ..taxi(3), timer_latency: 0 }, 1200ms)
  engine.run(500ms, Controls {})
  engine
}

test "a rough start keeps sync, and has no weak, missing or early sparks" {
  (coils, battery_millivolts) = each((1, 12_600), (2, 8000), (3, 7000), (4, 7000))
  setup = taxi(coils, slots: each(36, 60))
  var engine = Engine(setup, angle: setup.top_dead_center + 5 * degree, clock: u32.wrap(-2_500_000))
  cranking = Controls { starter: true, battery_millivolts: u16(battery_millivolts) }

  // A cold engine turns over for a while before its fuel arrives.
  engine.run(2500ms, Controls { ..cranking, has_fuel: false })
  dry = engine.firings.size
  expect dry > 0 and engine.rpm < 260.0
  engine.run(1s, cranking)
  expect engine.rpm > 500.0 and engine.losses().is_empty()

  for i, firing in engine.firings {
    expect firing.coil == (engine.firings[0].coil + i) % coils
    expect firing.has_lit == (i >= dry)
    if firing.rpm < 400.0 { expect 3.0 < firing.advance < 5.0 }
  }
}

test "the example in README.md gets the sparks that it shows" {
  var setup = taxi(3)
  setup.advance[0][0] = 8
  engine = cranked(setup, 2s, Controls { battery_millivolts: 9000, load: 0 })
  sparks = engine.firings.first_items(3)
  expect sparks.map(spark => (spark.coil, spark.advance.round(), spark.rpm.round()))
    == [(0, 8.0, 136.0), (1, 8.0, 258.0), (2, 8.0, 317.0)]
}

test "a six starts on an 8 volt battery, with its sparks within a degree" {
  engine = cranked(taxi(3), 4s, Controls { battery_millivolts: 8000 })
  expect engine.rpm > 500.0 and engine.losses().is_empty()

  slow = engine.firings.filter(firing => firing.rpm < 400.0)
  expect not slow.is_empty() and slow.all(firing => 3.0 < firing.advance < 5.0)
}

// These batteries are about the weakest that start each engine. Its crank loses nearly a third of
// its speed from one tooth to the next.
test "a crank that barely gets over compression has no early sparks" {
  (coils, battery_millivolts) = each((1, 10_300), (2, 7800), (3, 5400), (4, 5000))
  setup = taxi(coils, slots: each(36, 60))
  var engine = Engine(setup, angle: setup.top_dead_center + 5 * degree)
  cranking = Controls { starter: true, battery_millivolts: u16(battery_millivolts) }
  engine.run(3s, Controls { ..cranking, has_fuel: false })
  expect not engine.firings.is_empty() and engine.losses().is_empty()
  for firing in engine.firings { expect 2.0 < firing.advance < 5.0 }
}

// From one tooth of a coarse wheel to the next, this gain in speed is much like a false pulse's.
test "the sparks of an engine that's catching aren't held back" {
  (slots, coils, degrees, millivolts, load) =
    each((18, 3, 60, 7000, 0), (18, 3, 25, 8000, 100), (24, 4, 110, 8000, 100))

  setup = Setup { slots, coils, top_dead_center: degrees * degree }
  var engine = Engine(setup, angle: setup.top_dead_center + 5 * degree)
  cranking = Controls { starter: true, battery_millivolts: u16(millivolts) }
  engine.run(2s, Controls { ..cranking, has_fuel: false })
  engine.run(500ms, Controls { ..cranking, load })
  lit = engine.firings.filter(firing => firing.has_lit)
  expect 3.0 < lit[1].advance < 5.0
}

test "a starter that stalls against compression makes no sparks" {
  engine = cranked(taxi(2), 1s, Controls { battery_millivolts: 6000 })
  expect engine.rpm == 0.0 and engine.firings.is_empty()
}

test "the advance follows the table as the engine speeds up" {
  var engine = running_six()
  idling = engine.firings.size
  engine.run(2s, Controls { load: 100 })
  expect engine.rpm > 3000.0 and engine.losses().is_empty()

  // At full load, the stock table rises by 4 degrees for each 500 rpm in this range. A spark
  // that's due just after a tooth has to wait for that tooth's interrupt, which can take a step.
  for firing in engine.firings[idling..].filter(firing => 1000.0 < firing.rpm < 3000.0) {
    longest_wait = 6.0 * firing.rpm * F64(step) / 1e6
    expect -0.2 - longest_wait < firing.advance - (firing.rpm / 125.0 - 2.0) < 0.2
  }
}

test "after a break in the sensor's wire, the sparks stop for a revolution and then return" {
  var engine = running_six()
  engine.run(30ms, Controls { is_sensor_connected: false })
  before = engine.firings.size
  engine.run(60ms, Controls {})
  expect engine.losses().size == 1 and engine.firings.size == before
  engine.run(500ms, Controls {})
  expect engine.losses().size == 1 and engine.is_synced() and engine.firings.size > before
}

test "an engine's short runs add up" {
  var engine = Engine(taxi(3))
  micros = each(10, 100)
  for _ in 0..1000 { engine.run(1us * micros, Controls { starter: true }) }
  expect engine.now() == 1000 * micros
}

type Micros = Int where 0 <= it <= 2000

test "an engine does the same however its run is divided" (parts: List<Micros>) {
  cranking = Controls { starter: true }
  var divided = Engine(taxi(3)), whole = Engine(taxi(3))
  for micros in parts { divided.run(1us * micros, cranking) }
  total = parts.sum(micros => Int(micros))
  whole.run(1us * total, cranking)
  expect divided.now() == whole.now() and divided.rpm == whole.rpm
  expect total - step < divided.now() <= total
}

test "leaky leads give a false pulse 50 us after each spark, until they're mended" {
  var engine = cranked(Setup { ..taxi(3), fault_allowance: 4 })
  sound = engine.firings.size
  engine.run(1s, Controls { load: 40, has_leaky_leads: true })
  leaked = copy engine.firings[sound..]
  engine.run(500ms, Controls { load: 40 })

  // A pulse that comes just before a tooth is only shown to be false by that tooth.
  faults = engine.faults()
  expect faults.size == leaked.size and faults.all(fault => fault.kind is :false_pulse)
  delays = List.filled_by(faults.size, i => Int(faults[i].at) - leaked[i].at)
  expect delays.all(delay => 50 <= delay < 500)
    and 2 * delays.count(delay => delay == 50) > delays.size
}

test "chipping a tooth that the wheel doesn't have changes nothing" {
  var engine = cranked(Setup { ..taxi(3), fault_allowance: 4 })
  var sound = copy engine
  engine.run(1s, Controls { load: 40, chipped_tooth: each(35, 36, -1) })
  sound.run(1s, Controls { load: 40 })
  expect engine.firings == sound.firings and engine.faults().is_empty()
  expect engine.losses().is_empty() and engine.sync_failures().is_empty()
}

fn dry_twin(slots: ignition.Slots) -> Engine {
  setup = Setup { slots, coils: 1, top_dead_center: 270 * degree }
  cranked(setup, 10s, Controls { battery_millivolts: 10_500, has_fuel: false })
}

// On a 12-1, the slowing before top dead center passes for the gap, and the rush after it hides the
// real one.
test "a twin whose gap is badly mounted doesn't sync at the wrong place" {
  expect dry_twin(12) fails ignition.WheelTooCoarse { slots: 12 }

  fine = dry_twin(36)
  expect fine.firings.size == 26 and fine.firings.all(firing => 3.0 < firing.advance < 5.0)
}

// The degrees that a dry engine has turned by the start of each step, with coil 0's top dead center
// at 360. They don't depend on the wheel.
fn cranked_angles(coils: CoilCount, battery_millivolts: u16) -> List<F64> {
  var engine = Engine(Setup { ..taxi(coils), top_dead_center: 0 }, angle: 5 * degree)
  var angles: List<F64> = [engine.angle]
  while engine.angle < 5.0 * 360.0 and engine.now() < 10_000_000 {
    engine.run(1us * step, Controls { starter: true, has_fuel: false, battery_millivolts })
    angles.push(engine.angle)
  }

  angles
}

// Gives a rig the teeth of a crank that turns so, and returns each spark's true advance.
fn cranked_advances(take rig: Rig, angles: [F64]) -> List<F64> {
  setup = rig.driver.setup
  var slot = 0
  loop {
    slot += 1
    angle = F64(slot * 360 * degree / setup.slots - setup.top_dead_center) / F64(degree)
    steps = angles.partition_point(reached => reached < angle)
    if steps == angles.size { break }
    if steps == 0 or (slot + 1) % setup.slots == 0 { continue }
    rig.run_until(steps * step)
    rig.tooth(steps * step, 8000, 10)
  }

  rig.sparks().map(spark => {
    turns = angles[spark.at / step] / 360.0 - F64(spark.coil) / F64(setup.coils)
    360.0 * (turns.round() - turns)
  })
}

// The batteries start from about the weakest that turns each engine over, where it lurches the
// most.
test "no wheel that's accepted gets a cranking spark far from its angle, however it's mounted" {
  (coils, weakest) = each((1, 10_100), (2, 7600), (3, 5400), (4, 4300))
  spare = each(0, 100, 400, 1000, 2500)
  angles = cranked_angles(coils, u16(weakest + spare))
  var sparks = 0
  for slots in List.filled_by(41, slots => slots).filter_map(slots => ignition.Slots.of(slots)) {
    for top_dead_center in 0..360 * degree / coils by 2 * degree {
      rig = Rig(Setup { slots, coils, top_dead_center }) catch _ { continue }
      advances = cranked_advances(rig, angles)
      for advance in advances { expect (advance - 4.0).abs() <= 12.0 }
      sparks += advances.size
    }
  }

  // On the weakest batteries, an engine may lurch too much to sync at all.
  expect sparks > 0 or spare < 400
}

// A crank that rests just past top dead center has the longest run at the next compression.
test "a four starts from as many resting angles as README.md says" {
  set_time_limit(120s)
  (slots, battery_millivolts, turning, starting) = each(
    (36, 7600, 8, 0),
    (36, 7800, 14, 14),
    (36, 9500, 36, 36),
    (18, 8300, 22, 0),
    (18, 8400, 24, 24),
    (18, 9500, 36, 36),
  )

  speeds = List.filled_by(36, tens => {
    var engine = Engine(taxi(2, slots), angle: 10 * tens * degree)
    engine.run(10s, Controls { starter: true, battery_millivolts: u16(battery_millivolts) })
    engine.rpm
  })

  expect speeds.count(rpm => rpm > 0.0) == turning and speeds.count(rpm => rpm > 500.0) == starting
  expect speeds[10] > 0.0 and (speeds[0] > 0.0) == (battery_millivolts > 7800)
}
