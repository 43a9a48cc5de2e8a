// Sets up and cranks the simulated engine.

import ../../engine { Controls, Engine }
import ../../ignition { CoilCount, Setup, Slots, degree }

// The gap is midway between two top dead centers, where the crank's speed changes least.
pub fn taxi(coils: CoilCount, slots: Slots = 36) -> Setup {
  Setup { slots, coils, top_dead_center: 180 * degree / coils }
}

// An engine that rested at 0, and has had its starter on for this long.
pub fn cranked(setup: Setup, time: Duration = 2s, controls: Controls = Controls {}) -> Engine {
  var engine = Engine(setup)
  engine.run(time, Controls { ..controls, starter: true })
  engine
}
