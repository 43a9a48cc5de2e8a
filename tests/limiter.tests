// The rev limiter holds a four to 2,000 rpm, which is a slot every 500 us. Tooth 0 comes at time 0,
// and the wheel turns ten times.

import ../ignition { Fault, RevLimit, Setup, Tick, degree }
import ../rig { Spark }
import ./helpers/pulses { Chip, Player, at_rpm, steady, uneven }

const four = Player {
  setup: Setup { slots: 60, coils: 2, top_dead_center: 90 * degree, rev_limit: 2000 },
}

const forgiving = four.allowing(1)
const at_limit = steady(period: 500, slots: 60)
const over_limit = steady(period: 499, slots: 60)

fn four_mounted_at(top_dead_center: ignition.Angle) -> Player {
  Player { setup: Setup { ..four.setup, top_dead_center } }
}

fn overrev(turn: Int) -> Int {
  if turn is 5 | 6 { 480 } else { 500 }
}

fn expect_unlimited(player: Player, pulses: [Int]) {
  run = player.play(pulses)
  expect run.limiter_changes.is_empty() and run.sparks().size == 16
  expect run.sparks() == player.limited_to(none).play(pulses).sparks()
}

expect [999, 1000, 10_000, 10_001].map(rpm => RevLimit.of(rpm) is not none)
  == [false, true, true, false]

test "an engine that's exactly at its limit isn't cut" { expect_unlimited(four, at_limit) }

test "the count that gains sync can turn the limiter on, wherever the clock wraps" {
  player = Player { ..four, clock: each(Tick(0), u32.wrap(-45_000)) }
  run = player.limited_to(each(2000, 2004)).play(over_limit)
  expect run.limiter_changes == [59_880] and not run.has_logged() and run.rig.driver.rpm() == 2004
  expect not run.has_charged()
}

test "an engine at 2,004 rpm runs with a limit of 2,005, or none" {
  expect_unlimited(four.limited_to(each(some(RevLimit(2005)), none)), over_limit)
}

test "the limiter comes on after a fast revolution, and goes off after one that isn't" {
  run = four.play(uneven(60, (turn, _) => overrev(turn)))
  expect run.limiter_changes == [148_800, 207_600] and not run.has_logged()

  starts = [0, 30_000, 60_000, 90_000, 120_000, 148_800, 177_600, 207_600, 237_600, 267_600]
  expect run.sparks().map(spark => starts.count(start => start <= spark.at))
    == [3, 3, 4, 4, 5, 5, 8, 8, 9, 9, 10, 10]
}

test "a revolution that's one microsecond too fast turns the limiter on" {
  run = four.play(uneven(60, (turn, slot) => if turn == 5 and slot == 30 { 499 } else { 500 }))
  expect run.limiter_changes == [149_999, 179_999]
}

test "a lurch within a revolution can't trip the limiter" {
  pulses = uneven(60, (_, slot) => match slot {
    10..=19 => 460
    20..=29 => 540
    else => 500
  })

  expect_unlimited(four, pulses)
}

test "a chipped tooth is still reported while the limiter is on" {
  run = forgiving.play(steady(period: 499, slots: 60, chip: Chip { tooth: 20, from_turn: 5 }))
  expect run.limiter_changes == [59_880] and run.losses().is_empty() and not run.has_charged()
  expect run.faults() == List.filled_by(6, turn => {
    Fault { kind: :dropped_tooth, at: Tick(130_239 + 29_940 * turn), tooth: 20 }
  })
}

test "the limiter goes off with sync, and is back with it" {
  run = four.play(over_limit + [100_000])
  expect run.limiter_changes == [59_880, 100_000, 149_700] and not run.has_charged()
  expect run.losses().map(loss => loss.at) == [100_000]
}

test "a stall turns the limiter off" {
  var run = four.play(over_limit)
  run.rig.run_until(1_000_000)
  expect not run.rig.driver.is_limiting()
}

test "for the limiter, a dropped tooth beside the gap counts as though it had come on time" {
  chip = Chip { tooth: each(58, 0, 1), from_turn: 5 }
  within = forgiving.play(steady(period: 500, slots: 60, chip: chip))
  expect within.limiter_changes.is_empty() and within.losses().is_empty()

  over = forgiving.play(steady(period: 499, slots: 60, chip: chip))
  expect over.limiter_changes == [59_880] and not over.has_charged()
}

test "if tooth 0 is chipped, the limiter changes at tooth 1" {
  pulses = uneven(60, (turn, _) => overrev(turn), Chip { tooth: 0, from_turn: 5 })
  expect forgiving.play(pulses).limiter_changes == [149_280, 208_100]
}

// The pulse makes one revolution look faster. If it stood, the next would look slower.
test "a revolution is judged again when tooth 0 takes the place of a false pulse" {
  expect forgiving.play(at_limit + [149_900]).limiter_changes == [149_900, 150_000]
  expect forgiving.play(over_limit + [149_600]).limiter_changes == [59_880]
}

// Coil 0's spark is due about 20 degrees after the gap, so its charge starts before the gap.
const across_the_gap = four_mounted_at(45 * degree)

test "a coil that's charging as the limiter comes on fires at its usual time, and is the last" {
  pulses = uneven(60, (turn, _) => if turn >= 5 { 480 } else { 500 })
  unlimited = across_the_gap.limited_to(none).play(pulses).sparks()
  sparks = across_the_gap.play(pulses).sparks()
  expect sparks == unlimited.filter(spark => spark.charged_from < 148_800)
  expect sparks.any(spark => spark.at > 148_800)
}

// The gap ends at 207,600 us. Half the dwell takes 18 degrees, and the advance is 25.2.
test "as the limiter goes off, a coil is charged only if it has time for half its dwell" {
  (degrees, coil, charged_from, at) =
    each((45, 0, 207_700, 209_350), (0, 0, 207_700, 209_300), (355, 1, 217_183, 220_100))

  player = four_mounted_at(degrees * degree)
  sparks = player.play(uneven(60, (turn, _) => overrev(turn))).sparks()
  first = sparks.first_where(spark => spark.at > 177_600)
  expect first == Spark { coil, charged_from, at }
}

// The charge is due 50 us before the gap ends, and its interrupt comes 100 us late.
test "a timer that expires just before the limiter comes on starts no charge" {
  player = four_mounted_at(6060)
  pulses = uneven(60, (turn, slot) => if turn >= 5 and slot == 30 { 499 } else { 500 })
  unlimited = player.limited_to(none).play(pulses).sparks()
  expect unlimited.any(spark => spark.charged_from == 150_049)
  expect player.play(pulses).sparks() == unlimited.filter(spark => spark.at < 149_999)
}

// The wheel slips by ten slots, so the real gap loses sync at 43,500 us and starts a new count.
// With no limit, a coil is still charging a third of the way through that.
test "an engine that was cut has no charging coil to put off its sync" {
  player = Player { setup: Setup { ..four.setup, top_dead_center: 75 * degree, dwell: [7000; 6] } }
  teeth = steady(period: 150, slots: 60)
  slipped = teeth.filter(at => 45_000 <= at <= 54_000).map(at => at - 1500)
  pulses = teeth.filter(at => at <= 43_200) + slipped
  expect player.play(pulses).limiter_changes == [18_000, 43_500, 52_500]
  expect not player.limited_to(none).play(pulses).is_synced()
}

test "a dropped tooth 0 doesn't trip the limiter of an engine that's exactly at its limit" {
  pulses = at_rpm(2000, chip: Chip { tooth: 0, from_turn: 5, to_turn: 5 })
  expect_unlimited(Player { setup: Setup { ..forgiving.setup, slots: 36 } }, pulses)
}

test "a dropped tooth 0 gives no sparks to an engine that's an rpm over its limit" {
  pulses = at_rpm(6001, turns: 100, slots: 60, chip: Chip { tooth: 0, from_turn: 5 })
  run = forgiving.limited_to(6000).play(pulses)
  expect run.limiter_changes == [19_996] and not run.has_charged()
}
