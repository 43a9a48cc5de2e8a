// A slow board handles each tooth some time after its capture, and its timers are late too.

import ./ignition { Setup, degree }
import ./rig { Rig }

// Turns a sound wheel 100 times, and handles each tooth as late as the timers are.
fn play(setup: Setup, rpm: Int) -> Rig {
  var rig = Rig(setup)
  for slot in 0..100 * setup.slots {
    if (slot + 1) % setup.slots == 0 { continue }
    at = slot * 60_000_000 / (rpm * setup.slots)
    rig.run_until(at + setup.timer_latency)
    rig.tooth(at, 14_000, 30)
    expect rig.driver.is_synced() == (slot >= 2 * setup.slots)
  }

  rig
}

// A charge's interrupt comes over one and a half slots after the tooth that set its timer.
test "every coil fires in every turn, though the teeth are as late as the timers" {
  (slots, coils, rpm, timer_latency) =
    each((120, 1, 4000, 100), (120, 2, 4000, 100), (36, 2, 6500, 200))

  top_dead_center = 180 * degree / coils
  rig = play(Setup { slots, coils, top_dead_center, timer_latency: u16(timer_latency) }, rpm)
  for turn in 4..=99 {
    sparks = rig.sparks().filter(spark => spark.at * rpm / 60_000_000 + 1 == turn)
    expect sparks.map(spark => spark.coil) == List.filled_by(coils, coil => coil)
  }
}
