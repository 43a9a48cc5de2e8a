// A chipped tooth leaves a second hole in the wheel, which mustn't go on passing for the gap.
// Unless a test says otherwise, a slot of a 36-1 passes every 1,000 us, and tooth 0 begins turn 1
// at time
// 0.

import ./ignition { Allowance, Setup, degree }
import ./rig { Rig }

const four = Setup { slots: 36, coils: 2, top_dead_center: 90 * degree }

// The times of the teeth of a wheel that lacks this one from turn 5 on.
fn chipped(tooth: Int, turns: Size) -> List<Int> {
  List
    .filled_by(36 * turns, slot => slot)
    .filter(slot => slot % 36 != 35 and (slot < 4 * 36 or slot % 36 != tooth))
    .map(slot => 1000 * slot)
}

fn play(pulses: [Int], fault_allowance: Allowance) -> Rig {
  var rig = Rig(Setup { ..four, fault_allowance })
  for at in pulses.sorted() {
    rig.run_until(at)
    rig.tooth(at, 14_000, 30)
  }

  rig
}

fn expect_stopped_and_reported(rig: Rig) {
  expect rig.sparks().count(spark => spark.at >= 324_000) == 0
  expect not rig.driver.is_synced() and rig.sync_failures().size == 1
}

// The first pulse loses sync, and the second lets a count run from the chip to the chip.
test "two false pulses in the gap don't leave a chipped tooth passing for it" {
  rig = play(chipped(each(20, 32), turns: 200) + [215_000, 251_000], fault_allowance: 1)
  expect_stopped_and_reported(rig)
  expect rig.faults().all(fault => fault.at < 215_000)
}

// With the count a slot ahead, the hole that tooth 34 leaves looks like one that tooth 0 would.
test "nor does a stumble" {
  pulses = chipped(34, turns: 200).map(at => if at > 226_000 { at + 1000 } else { at })
  expect_stopped_and_reported(play(pulses, fault_allowance: 2))
}

test "any one tooth may chip once sync has held for two revolutions" {
  rig = play(chipped(each(0..35), turns: 20), fault_allowance: 1)
  expect rig.sparks().size == 36 and rig.losses().is_empty()
}
