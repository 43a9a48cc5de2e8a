// The rev limiter holds a four to 2,000 rpm, which is a slot every 500 us. Tooth 0 comes at time 0,
// and the wheel turns ten times.

import ../ignition { Fault, RevLimit, Setup, Tick, degree }
import ../rig { Rig, Spark }

const four = Setup { slots: 60, coils: 2, top_dead_center: 90 * degree, rev_limit: 2000 }
const forgiving = Setup { ..four, fault_allowance: 1 }

// The times of the teeth, from the period of each slot in each turn. The first turn is number 1.
fn teeth(period: fn(Int, Int) -> Int, is_lacking: fn(Int, Int) -> Bool) -> List<Int> {
  var times = List<Int>(), now = 0
  for turn in 1..=10 {
    for slot in 0..60 {
      if slot != 59 and not is_lacking(turn, slot) { times.push(now) }
      now += period(turn, slot)
    }
  }

  times
}

fn sound(period: fn(Int, Int) -> Int) -> List<Int> { teeth(period, (_, _) => false) }
fn steady(period: Int) -> List<Int> { sound((_, _) => period) }

fn overrev(turn: Int) -> Int {
  if turn is 5 | 6 { 480 } else { 500 }
}

// `switches` has the times at which the limiter came on and went off, by turns.
data Run { rig: Rig, switches: List<Int> = [] }

fn play(pulses: [Int], setup: Setup = four, clock: Tick = 0) -> Run {
  var run = Run { rig: Rig(setup, clock) }
  for at in pulses.sorted() {
    run.rig.run_until(at)
    run.rig.tooth(at, 14_000, 30)
    if run.rig.driver.is_limiting() != (run.switches.size % 2 == 1) { run.switches.push(at) }
  }

  run
}

fn Run.has_logged(self) -> Bool {
  @rig.losses().size + @rig.sync_failures().size + @rig.faults().size > 0
}

fn Run.has_charged(self) -> Bool { @rig.is_charging() or not @rig.sparks().is_empty() }

fn expect_unlimited(pulses: [Int], setup: Setup) {
  run = play(pulses, setup)
  expect run.switches.is_empty() and run.rig.sparks().size == 16
  expect run.rig.sparks() == play(pulses, Setup { ..setup, rev_limit: none }).rig.sparks()
}

expect [999, 1000, 10_000, 10_001].map(rpm => RevLimit.of(rpm) is not none)
  == [false, true, true, false]

test "exactly at the limit isn't faster" { expect_unlimited(steady(500), four) }

test "the count that gains sync can turn the limiter on, wherever the clock wraps" {
  setup = Setup { ..four, rev_limit: each(2000, 2004) }
  run = play(steady(499), setup, clock: each(Tick(0), u32.wrap(-45_000)))
  expect run.switches == [59_880] and not run.has_logged() and run.rig.driver.rpm() == 2004
  expect not run.has_charged()
}

test "a higher limit, or none, lets the same engine run" {
  expect_unlimited(steady(499), Setup { ..four, rev_limit: each(some(RevLimit(2005)), none) })
}

test "the limiter comes on after a fast revolution, and goes off after one that isn't" {
  run = play(sound((turn, _) => overrev(turn)))
  expect run.switches == [148_800, 207_600] and not run.has_logged()

  starts = [0, 30_000, 60_000, 90_000, 120_000, 148_800, 177_600, 207_600, 237_600, 267_600]
  expect run.rig.sparks().map(spark => starts.count(start => start <= spark.at))
    == [3, 3, 4, 4, 5, 5, 8, 8, 9, 9, 10, 10]
}

test "one microsecond in a revolution is enough" {
  run = play(sound((turn, slot) => if turn == 5 and slot == 30 { 499 } else { 500 }))
  expect run.switches == [149_999, 179_999]
}

test "a lurch within a revolution can't trip the limiter" {
  pulses = sound((_, slot) => match slot {
    10..=19 => 460
    20..=29 => 540
    else => 500
  })

  expect_unlimited(pulses, four)
}

test "a chipped tooth is still reported while the limiter is on" {
  run = play(teeth((_, _) => 499, (turn, slot) => turn >= 5 and slot == 20), forgiving)
  expect run.switches == [59_880] and run.rig.losses().is_empty() and not run.has_charged()
  expect run.rig.faults() == List.filled_by(6, turn => {
    Fault { kind: :dropped_tooth, at: Tick(130_239 + 29_940 * turn), tooth: 20 }
  })
}

test "the limiter goes off with sync, and is back with it" {
  run = play(steady(499) + [100_000])
  expect run.switches == [59_880, 100_000, 149_700] and not run.has_charged()
  expect run.rig.losses().map(loss => loss.at) == [100_000]
}

test "a stall turns the limiter off" {
  var run = play(steady(499))
  run.rig.run_until(1_000_000)
  expect not run.rig.driver.is_limiting()
}

test "a dropped tooth beside the gap counts as though it had come on time" {
  tooth = each(58, 0, 1)
  at_limit = play(teeth((_, _) => 500, (turn, slot) => turn >= 5 and slot == tooth), forgiving)
  expect at_limit.switches.is_empty() and at_limit.rig.losses().is_empty()

  over = play(teeth((_, _) => 499, (turn, slot) => turn >= 5 and slot == tooth), forgiving)
  expect over.switches == [59_880] and not over.has_charged()
}

test "if tooth 0 is chipped, the limiter changes at tooth 1" {
  pulses = teeth((turn, _) => overrev(turn), (turn, slot) => turn >= 5 and slot == 0)
  expect play(pulses, forgiving).switches == [149_280, 208_100]
}

// The pulse makes one revolution look faster. If it stood, the next would look slower.
test "a revolution is judged again when tooth 0 takes the place of a false pulse" {
  expect play(steady(500) + [149_900], forgiving).switches == [149_900, 150_000]
  expect play(steady(499) + [149_600], forgiving).switches == [59_880]
}

// Coil 0's spark is due about 20 degrees after the gap, so its charge starts before the gap.
const across_the_gap = Setup { ..four, top_dead_center: 45 * degree }

test "a coil that's charging as the limiter comes on fires at its usual time, and is the last" {
  pulses = sound((turn, _) => if turn >= 5 { 480 } else { 500 })
  unlimited = play(pulses, Setup { ..across_the_gap, rev_limit: none }).rig.sparks()
  sparks = play(pulses, across_the_gap).rig.sparks()
  expect sparks == unlimited.filter(spark => spark.charged_from < 148_800)
  expect sparks.any(spark => spark.at > 148_800)
}

// The gap ends at 207,600 us. Half the dwell takes 18 degrees, and the advance is 25.2.
test "as the limiter goes off, a coil is charged only if it has time for half its dwell" {
  (degrees, coil, charged_from, at) =
    each((45, 0, 207_700, 209_350), (0, 0, 207_700, 209_300), (355, 1, 217_183, 220_100))

  setup = Setup { ..four, top_dead_center: degrees * degree }
  sparks = play(sound((turn, _) => overrev(turn)), setup).rig.sparks()
  first = sparks.first_where(spark => spark.at > 177_600)
  expect first == Spark { coil, charged_from, at }
}

// The charge is due 50 us before the gap ends, and its interrupt comes 100 us late.
test "a timer that expires just before the limiter comes on starts no charge" {
  setup = Setup { ..four, top_dead_center: 6060 }
  pulses = sound((turn, slot) => if turn >= 5 and slot == 30 { 499 } else { 500 })
  unlimited = play(pulses, Setup { ..setup, rev_limit: none }).rig.sparks()
  expect unlimited.any(spark => spark.charged_from == 150_049)
  expect play(pulses, setup).rig.sparks() == unlimited.filter(spark => spark.at < 149_999)
}

// The wheel slips by ten slots, so the real gap loses sync at 43,500 us and starts a new count.
// With no limit, a coil is still charging a third of the way through that.
test "an engine that was cut has no charging coil to put off its sync" {
  setup = Setup { ..four, top_dead_center: 75 * degree, dwell: [7000; 6] }
  slipped = steady(150).filter(at => 45_000 <= at <= 54_000).map(at => at - 1500)
  pulses = steady(150).filter(at => at <= 43_200) + slipped
  expect play(pulses, setup).switches == [18_000, 43_500, 52_500]
  expect not play(pulses, Setup { ..setup, rev_limit: none }).rig.driver.is_synced()
}

// The teeth of a crank whose slots needn't take a whole number of microseconds.
fn without_tooth_zero(slots: Int, rpm: Int, turns: Size, is_lacking: fn(Int) -> Bool) -> List<Int> {
  List
    .filled_by(turns * slots, slot => slot)
    .filter(
      slot => (slot + 1) % slots != 0 and not (slot % slots == 0 and is_lacking(slot / slots + 1))
    )
    .map(slot => slot * 60_000_000 / (rpm * slots))
}

test "a dropped tooth 0 doesn't trip the limiter of an engine that's exactly at its limit" {
  pulses = without_tooth_zero(36, rpm: 2000, turns: 10, turn => turn == 5)
  expect_unlimited(pulses, Setup { ..forgiving, slots: 36 })
}

test "nor does it give sparks to one that's an rpm over" {
  pulses = without_tooth_zero(60, rpm: 6001, turns: 100, turn => turn >= 5)
  run = play(pulses, Setup { ..forgiving, rev_limit: 6000 })
  expect run.switches == [19_996] and not run.has_charged()
}
