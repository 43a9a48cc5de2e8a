// The board's clock wraps, and that never changes an interval. ticks.stet proves the arithmetic.

import ../ignition { Fault, Setup, SyncLoss }
import ../rig { Rig }
import ./helpers/spinner { Spinner }
import ./helpers/upsets { Percent, Trial }

test "the driver does the same wherever the clock wraps" (trial: Trial, when: Percent) {
  plain = trial.run(0)
  clock = u32.wrap(-plain.passed[plain.passed.size * when / 100] - 1)
  wrapped = trial.run(clock)
  expect wrapped.rig.sparks() == plain.rig.sparks()
  expect wrapped.rig.losses()
    == plain.rig.losses().map(loss => SyncLoss { ..loss, at: loss.at +% clock })
  expect wrapped.rig.faults()
    == plain.rig.faults().map(fault => Fault { ..fault, at: fault.at +% clock })
}

test "a pause of exactly one wrap of the clock is a stall" {
  var spinner = Spinner { rig: Rig(Setup { slots: 36, coils: 3, top_dead_center: 0 }), period: 999 }
  spinner.spin(each(72..108))
  spinner.pause(1 << 32)
  spinner.spin(2)
  expect spinner.rig.losses().map(loss => loss.reason) == [:stalled]
  expect not spinner.rig.driver.is_synced()
}
