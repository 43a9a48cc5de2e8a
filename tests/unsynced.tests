// A crank that turns without sync has to say so. Unless a test says otherwise, a slot passes every
// 1,000 us, and tooth 0 comes at time 0.

import random

import ../engine { Controls }
import ../ignition { Setup, SyncFailure, Tick, degree }
import ./helpers/engines { cranked, taxi }
import ./helpers/pulses { Chip, Player, steady }
import ./helpers/spinner { draw_setup, draw_spinner, with_allowance }

const six = Player { setup: taxi(3), load: 50 }

fn six_with_latency(timer_latency: u16) -> Player {
  Player { ..six, setup: Setup { ..six.setup, timer_latency } }
}

fn gapless(first: Int, count: Size) -> List<Int> { List.filled_by(count, i => first + 1000 * i) }

fn failure(at: Tick, teeth: Int?) -> SyncFailure { SyncFailure { at, teeth, expected: 35 } }

test "a wheel with a tooth chipped off is reported once, wherever the clock wraps" {
  (clock, at) = each((Tick(0), Tick(151_000)), (u32.wrap(-100_000), Tick(51_000)))
  run = Player { ..six, clock }.play(steady(chip: Chip { tooth: 20 }))
  expect run.sync_failures() == [failure(at, teeth: 14)]
  expect not run.has_charged() and run.losses().is_empty()
}

test "a tooth that's chipped off beside the gap leaves no gap to count from" {
  run = six.play(steady(chip: Chip { tooth: each(0, 34) }))
  expect run.sync_failures().map(report => report.teeth) == [none]
}

test "the wrong wheel is reported, with the teeth that it has and should have" {
  run = six.play(steady(slots: 60))
  expect run.sync_failures() == [failure(145_000, teeth: 59)]
  expect "{run.sync_failures()[0]}".ends_with("the setup calls for 35 teeth")
  expect not run.has_charged() and run.losses().is_empty()
}

// The stall's timer expires at 1,499,000 us. Its interrupt comes before that pulse, or after it.
test "a wheel with no gap is reported, and again if it turns for long enough after a stall" {
  player = six_with_latency(each(u16(0), 100))
  first = failure(143_000, teeth: none)
  expect player.play(gapless(0, 1000) + gapless(1_499_000, 143)).sync_failures() == [first]
  expect player.play(gapless(0, 1000) + gapless(1_499_000, 144)).sync_failures()
    == [first, failure(1_642_000, teeth: none)]
}

test "a tooth that breaks off is one loss of sync, and then one failure" {
  run = six.play(steady(turns: 20, chip: Chip { tooth: 20, from_turn: 6 }))
  expect run.losses().map(loss => loss.at) == [201_000]
  expect run.sync_failures() == [failure(353_000, teeth: 20)]
}

test "a false pulse is a loss of sync, and no failure" {
  run = six.play(steady() + [190_300])
  expect run.losses().map(loss => loss.at) == [190_300] and run.sync_failures().is_empty()
}

test "the search goes on after a failure, and sparks follow" {
  pulses = steady(chip: Chip { tooth: 20, to_turn: 6 })
  expect not six.play(pulses.filter(at => at < 252_000)).is_synced()
  expect six.play(pulses.filter(at => at <= 252_000)).is_synced()

  run = six.play(pulses)
  expect run.sync_failures() == [failure(151_000, teeth: 14)]
  expect run.sparks().size == 9 and run.losses().is_empty()
}

// The second has its gap badly mounted, 20 degrees after a top dead center.
test "a four that's cranked too weakly to sync says so" {
  (slots, degrees, millivolts) = each((18, 90, 8200), (36, 160, 8000))
  setup = Setup { slots, coils: 2, top_dead_center: degrees * degree }
  engine = cranked(setup, 10s, Controls { battery_millivolts: u16(millivolts) })
  expect engine.firings.is_empty() and engine.losses().is_empty()
  expect engine.sync_failures().size == 1
}

test "on a good battery, a four with an 18-1 starts with nothing to report" {
  engine = cranked(taxi(2, slots: 18), 10s)
  expect engine.rpm > 500.0 and engine.sync_failures().is_empty()
}

// The second gap ends at the 144th pulse, or at the 145th.
test "the pulse that makes four times `slots` is reported, unless it gains sync" {
  late_gaps = gapless(0, 108) + gapless(109_000, 35) + [145_000]
  expect six.play(late_gaps).is_synced() and six.play(late_gaps).sync_failures().is_empty()

  later_gaps = gapless(0, 109) + gapless(110_000, 35) + [146_000]
  expect six.play(later_gaps).is_synced()
  expect six.play(later_gaps).sync_failures() == [failure(144_000, teeth: none)]
}

test "a report counts from any gap of its stretch, and from none before it" {
  (pulses, report) = each(
    // The reported pulse ends the last gap.
    (gapless(0, 100) + gapless(101_000, 43) + [145_000], failure(145_000, teeth: 43)),

    // One gap comes straight after another.
    (gapless(0, 10) + [11_000] + gapless(13_000, 140), failure(145_000, teeth: 1)),

    // The gap that loses sync is left out, and one that ends at the next pulse isn't.
    (
      steady(turns: 3) + gapless(108_000, 5) + gapless(114_000, 9) + gapless(124_000, 140),
      failure(259_000, teeth: none),
    ),
    (
      steady(turns: 3)
        + gapless(108_000, 5)
        + [114_000]
        + gapless(116_000, 9)
        + gapless(126_000, 140),
      failure(260_000, teeth: 9),
    ),

    // Two gaps come before a stall.
    (
      steady(turns: 2, chip: Chip { tooth: 20 }) + gapless(600_000, 144),
      failure(743_000, teeth: none),
    ),
  )

  expect six.play(pulses).sync_failures() == [report]
}

test "a pause of just under half a second doesn't end a stretch" {
  run = six.play(gapless(0, 100) + gapless(598_999, 1000))
  expect run.sync_failures() == [failure(641_999, teeth: none)]
}

// The stall's interrupt comes before the next pulse, or that pulse finds the stall itself.
test "the first pulse after a stall counts, even if it's the one that loses sync" {
  player = six_with_latency(each(u16(0), 100))
  run = player.play(steady(turns: 3) + gapless(606_000, 144))
  expect run.losses().size == 1 and run.sync_failures() == [failure(749_000, teeth: none)]
}

// The longest wait for sync is when the first gap is just missed, and the fault spoils the third.
test "a sound wheel with one fault is never reported as failing to sync, wherever it starts" {
  set_time_limit(120s)
  slots = each(18, 20, 36)
  player = Player { ..six, setup: taxi(3, slots) }
  for first in 0..slots - 1 {
    sound = steady(turns: 8, slots: slots)[first..]
    for number, at in sound[..3 * slots] {
      expect player.play(sound[..number] + sound[number + 1..]).sync_failures().is_empty()
      for delay in [-1600, -500, 0, 100, 300, 400, 500, 600, 700, 900] {
        pulses = (sound + [at + delay]).map(time => time + 1600)
        expect player.play(pulses).sync_failures().is_empty()
      }
    }
  }
}

// Half of the cranks start just too late to see the first gap, which makes the longest wait for
// sync.
test "one false pulse or dropped tooth is never reported as a failure to sync" (seed: u32) {
  var rng = random.new(seed)
  for run in 0..60 {
    var setup = draw_setup(edit rng)
    if run >= 40 { setup = with_allowance(edit rng, setup) }
    var crank = draw_spinner(edit rng, setup)
    crank.spin([setup.slots - 3, rng.below(setup.slots)][rng.below(2)], is_sensed: false)
    crank.spin(rng.below(4 * setup.slots))
    if rng.below(2) == 0 {
      crank.spin(1, is_sensed: false)
    } else {
      crank.spin_through([rng.below(crank.period)])
    }

    crank.spin(5 * setup.slots)
    expect crank.rig.driver.is_synced() and crank.rig.sync_failures().is_empty()
  }
}
