// Tries the driver on a simulated straight six with a tired battery. Change the setup or the drive,
// and see what the timing light shows.

import ignition { Setup, degree }

import ../engine { Controls, Engine }

const taxi = Setup {
  slots: 36,
  coils: 3,
  top_dead_center: 60 * degree,
  timer_latency: 10,
  fault_allowance: 4,
}

const cranking = Controls { starter: true, battery_millivolts: 7500 }

// Each stage is reported in `lines` equal parts.
data Stage { title: Text, time: Duration, lines: Int, controls: Controls }

const drive: List<Stage> = [
  stage("Cranking, with a dry carburetor", 2s, 5, Controls { ..cranking, has_fuel: false }),
  stage("The fuel arrives", 400ms, 4, cranking),
  stage("Idling", 2s, 2, Controls {}),
  stage("Pulling away", 2s, 5, Controls { load: 80 }),
  stage("A pothole shakes the sensor's plug", 20ms, 1, Controls { is_sensor_connected: false }),
  stage("Cruising", 1s, 2, Controls { load: 40 }),
  stage("Rain gets into the plug leads", 1s, 2, Controls { load: 40, has_leaky_leads: true }),
  stage("The leads dry, and a stone chips a tooth", 1s, 2, Controls {
    load: 40,
    chipped_tooth: 20,
  }),
  stage("Out of fuel", 6s, 3, Controls { has_fuel: false }),
]

fn stage(title: Str, time: Duration, lines: Int, controls: Controls) -> Stage {
  Stage { title, time, lines, controls }
}

// Runs the engine for a while, and reports its state and the first fault and last spark in that
// time.
fn run_and_report(edit engine: Engine, time: Duration, controls: Controls) {
  sparks = engine.firings.size
  losses = engine.losses().size
  failures = engine.sync_failures().size
  faults = engine.faults().size
  engine.run(time, controls)
  if engine.faults().get(faults) is some(first) {
    Console.print("  * {first} (1 of {engine.faults().size - faults})")
  }

  for loss in engine.losses()[losses..] { Console.print("  ! {loss}") }
  for failure in engine.sync_failures()[failures..] { Console.print("  ! {failure}") }

  var line = column(F64(engine.now()) / 1e6, 2, "s") + column(engine.rpm, 0, "rpm")
  line.add(if engine.is_synced() { "  synced " } else { "  no sync" })
  line.add(column(F64(engine.firings.size - sparks), 0, "sparks"))
  if engine.firings[sparks..].last() is some(firing) {
    line.add(column(firing.advance, 1, "deg advance"))
    line.add(column(F64(firing.charge) / 1000.0, 1, "ms charge"))
  }

  Console.print(line)
}

fn column(value: F64, places: Size, unit: Str) -> Text {
  "{value.to_fixed(places).pad_start(7)} {unit}"
}

fn main() {
  // The board's clock wraps 2.1 seconds in, just as the engine catches.
  var engine = Engine(taxi, angle: 70 * degree, clock: u32.wrap(-2_100_000))
  for part in drive {
    Console.print(part.title)
    for _ in 0..part.lines {
      run_and_report(edit engine, part.time / part.lines, part.controls)
    }
  }

  longest = engine.firings.map(firing => firing.charge).max() else 0
  Console.print(
    "{engine.firings.size} sparks. The longest charge was {longest} us, of {taxi.charge_limit} allowed."
  )
}
