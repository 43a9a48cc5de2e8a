// A crank that turns without sync has to say so. Unless a test says otherwise, a slot passes every
// 1,000 us, and tooth 0 comes at time 0.

import ../engine { Controls, Engine }
import ../ignition { Setup, SyncFailure, Tick, degree }
import ../rig { Rig }

const six = Setup { slots: 36, coils: 3, top_dead_center: 60 * degree }

// The times of a wheel's teeth, from the start of the turn `from` to the start of the turn `to`.
fn turns(from: Int, to: Int, slots: Int = 36, without: Int? = none) -> List<Int> {
  List
    .filled_by((to - from) * slots, i => from * slots + i)
    .filter(slot => slot % slots != slots - 1 and slot % slots != without)
    .map(slot => 1000 * slot)
}

fn gapless(first: Int, count: Size) -> List<Int> { List.filled_by(count, i => first + 1000 * i) }

fn play(pulses: [Int], setup: Setup = six, clock: Tick = 0) -> Rig {
  var rig = Rig(setup, clock)
  for at in pulses {
    rig.run_until(at)
    rig.tooth(at, 14_000, 50)
  }

  rig
}

fn failure(at: Tick, teeth: Int?) -> SyncFailure { SyncFailure { at, teeth, expected: 35 } }
fn has_charged(rig: Rig) -> Bool { rig.is_charging() or not rig.sparks().is_empty() }

test "a wheel with a tooth chipped off is reported once, wherever the clock wraps" {
  (clock, at) = each((Tick(0), Tick(151_000)), (u32.wrap(-100_000), Tick(51_000)))
  rig = play(turns(0, 10, without: 20), clock: clock)
  expect rig.sync_failures() == [failure(at, teeth: 14)]
  expect not has_charged(rig) and rig.losses().is_empty()
}

test "a tooth that's chipped off beside the gap leaves no gap to count from" {
  rig = play(turns(0, 10, without: each(0, 34)))
  expect rig.sync_failures().map(report => report.teeth) == [none]
}

test "the wrong wheel is reported, with the teeth that it has and should have" {
  rig = play(turns(0, 10, slots: 60))
  expect rig.sync_failures() == [failure(145_000, teeth: 59)]
  expect "{rig.sync_failures()[0]}".ends_with("the setup calls for 35 teeth")
  expect not has_charged(rig) and rig.losses().is_empty()
}

// The stall's timer expires at 1,499,000 us. Its interrupt comes before that pulse, or after it.
test "a wheel with no gap is reported, and again if it turns for long enough after a stall" {
  setup = Setup { ..six, timer_latency: each(u16(0), 100) }
  first = failure(143_000, teeth: none)
  expect play(gapless(0, 1000) + gapless(1_499_000, 143), setup).sync_failures() == [first]
  expect play(gapless(0, 1000) + gapless(1_499_000, 144), setup).sync_failures()
    == [first, failure(1_642_000, teeth: none)]
}

test "a tooth that breaks off is one loss of sync, and then one failure" {
  rig = play(turns(0, 5) + turns(5, 20, without: 20))
  expect rig.losses().map(loss => loss.at) == [201_000]
  expect rig.sync_failures() == [failure(353_000, teeth: 20)]
}

test "a false pulse is a loss of sync, and no failure" {
  rig = play((turns(0, 10) + [190_300]).sorted())
  expect rig.losses().map(loss => loss.at) == [190_300] and rig.sync_failures().is_empty()
}

test "the search goes on after a failure, and sparks follow" {
  pulses = turns(0, 6, without: 20) + turns(6, 10)
  expect not play(pulses.filter(at => at < 252_000)).driver.is_synced()
  expect play(pulses.filter(at => at <= 252_000)).driver.is_synced()

  rig = play(pulses)
  expect rig.sync_failures() == [failure(151_000, teeth: 14)]
  expect rig.sparks().size == 9 and rig.losses().is_empty()
}

fn cranked_four(slots: ignition.Slots, degrees: Int, battery_millivolts: u16) -> Engine {
  var engine = Engine(Setup { slots, coils: 2, top_dead_center: degrees * degree })
  engine.run(10s, Controls { starter: true, battery_millivolts })
  engine
}

// The second has its gap badly mounted, 20 degrees after a top dead center.
test "a four that's cranked too weakly to sync says so" {
  engine = each(cranked_four(18, 90, 8200), cranked_four(36, 160, 8000))
  expect engine.firings.is_empty() and engine.losses().is_empty()
  expect engine.sync_failures().size == 1
}

test "on a good battery, a four with an 18-1 starts with nothing to report" {
  engine = cranked_four(18, 90, 12_600)
  expect engine.rpm > 500.0 and engine.sync_failures().is_empty()
}

// The second gap ends at the 144th pulse, or at the 145th.
test "the pulse that makes four times `slots` is reported, unless it gains sync" {
  late_gaps = gapless(0, 108) + gapless(109_000, 35) + [145_000]
  expect play(late_gaps).driver.is_synced() and play(late_gaps).sync_failures().is_empty()

  later_gaps = gapless(0, 109) + gapless(110_000, 35) + [146_000]
  expect play(later_gaps).driver.is_synced()
  expect play(later_gaps).sync_failures() == [failure(144_000, teeth: none)]
}

test "a report counts from any gap of its stretch, and from none before it" {
  (pulses, report) = each(
    // The reported pulse ends the last gap.
    (gapless(0, 100) + gapless(101_000, 43) + [145_000], failure(145_000, teeth: 43)),

    // One gap comes straight after another.
    (gapless(0, 10) + [11_000] + gapless(13_000, 140), failure(145_000, teeth: 1)),

    // The gap that loses sync is left out, and one that ends at the next pulse isn't.
    (
      turns(0, 3) + gapless(108_000, 5) + gapless(114_000, 9) + gapless(124_000, 140),
      failure(259_000, teeth: none),
    ),
    (
      turns(0, 3) + gapless(108_000, 5) + [114_000] + gapless(116_000, 9) + gapless(126_000, 140),
      failure(260_000, teeth: 9),
    ),

    // Two gaps come before a stall.
    (turns(0, 2, without: 20) + gapless(600_000, 144), failure(743_000, teeth: none)),
  )

  expect play(pulses).sync_failures() == [report]
}

test "a pause of just under half a second doesn't end a stretch" {
  rig = play(gapless(0, 100) + gapless(598_999, 1000))
  expect rig.sync_failures() == [failure(641_999, teeth: none)]
}

// The stall's interrupt comes before the next pulse, or that pulse finds the stall itself.
test "the first pulse after a stall counts, even if it's the one that loses sync" {
  setup = Setup { ..six, timer_latency: each(u16(0), 100) }
  rig = play(turns(0, 3) + gapless(606_000, 144), setup)
  expect rig.losses().size == 1 and rig.sync_failures() == [failure(749_000, teeth: none)]
}

// The longest wait for sync is when the first gap is just missed, and the fault spoils the third.
test "a sound wheel is never reported, wherever it starts and has one fault" {
  set_time_limit(120s)
  slots = each(18, 20, 36)
  setup = Setup { ..six, slots }
  for first in 0..slots - 1 {
    sound = turns(0, 8, slots)[first..]
    for number, at in sound[..3 * slots] {
      expect play(sound[..number] + sound[number + 1..], setup).sync_failures().is_empty()
      for delay in [-1600, -500, 0, 100, 300, 400, 500, 600, 700, 900] {
        pulses = (sound + [at + delay]).sorted().map(time => time + 1600)
        expect play(pulses, setup).sync_failures().is_empty()
      }
    }
  }
}
