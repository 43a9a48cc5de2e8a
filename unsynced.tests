// A crank that turns without sync has to say so. Unless a test says otherwise, a slot passes every
// 1,000 us, and tooth 0 comes at time 0.

import ./engine { Controls, Engine }
import ./ignition { Setup, SyncFailure, Tick, degree }
import ./rig { Rig }

const six = Setup { slots: 36, coils: 3, top_dead_center: 60 * degree }

// The times of a wheel's teeth, from the start of the turn `from` to the start of the turn `to`.
fn turns(from: Int, to: Int, slots: Int = 36, without: Int? = none) -> List<Int> {
  List
    .filled_by((to - from) * slots, i => from * slots + i)
    .filter(slot => slot % slots != slots - 1 and slot % slots != without)
    .map(slot => 1000 * slot)
}

fn gapless(first: Int, count: Size) -> List<Int> { List.filled_by(count, i => first + 1000 * i) }

fn play(pulses: [Int], setup: Setup = six, clock: Tick = 0) -> Rig {
  var rig = Rig(setup, clock)
  for at in pulses {
    rig.run_until(at)
    rig.tooth(at, 14_000, 50)
  }

  rig
}

fn failure(at: Tick, teeth: Int?) -> SyncFailure { SyncFailure { at, teeth, expected: 35 } }
fn has_charged(rig: Rig) -> Bool { rig.is_charging() or not rig.sparks().is_empty() }

test "a wheel with a tooth chipped off is reported once, wherever the clock wraps" {
  (clock, at) = each((Tick(0), Tick(151_000)), (u32.wrap(-100_000), Tick(51_000)))
  rig = play(turns(0, 10, without: 20), clock: clock)
  expect rig.sync_failures() == [failure(at, teeth: 14)]
  expect not has_charged(rig) and rig.losses().is_empty()
}

test "the wrong wheel is reported, with the teeth that it has and should have" {
  rig = play(turns(0, 10, slots: 60))
  expect rig.sync_failures() == [failure(145_000, teeth: 59)]
  expect "{rig.sync_failures()[0]}".ends_with("the setup calls for 35 teeth")
  expect not has_charged(rig) and rig.losses().is_empty()
}

// The stall's timer expires at 1,499,000 us. Its interrupt comes before that pulse, or after it.
test "a wheel with no gap is reported, and again if it turns for long enough after a stall" {
  setup = Setup { ..six, timer_latency: each(u16(0), 100) }
  first = failure(143_000, teeth: none)
  expect play(gapless(0, 1000) + gapless(1_499_000, 143), setup).sync_failures() == [first]
  expect play(gapless(0, 1000) + gapless(1_499_000, 144), setup).sync_failures()
    == [first, failure(1_642_000, teeth: none)]
}

test "a tooth that breaks off is one loss of sync, and then one failure" {
  rig = play(turns(0, 5) + turns(5, 20, without: 20))
  expect rig.losses().map(loss => loss.at) == [201_000]
  expect rig.sync_failures() == [failure(353_000, teeth: 20)]
}

test "a false pulse is a loss of sync, and no failure" {
  rig = play((turns(0, 10) + [190_300]).sorted())
  expect rig.losses().map(loss => loss.at) == [190_300] and rig.sync_failures().is_empty()
}

test "the search goes on after a failure, and sparks follow" {
  pulses = turns(0, 6, without: 20) + turns(6, 10)
  expect not play(pulses.filter(at => at < 252_000)).driver.is_synced()
  expect play(pulses.filter(at => at <= 252_000)).driver.is_synced()

  rig = play(pulses)
  expect rig.sync_failures() == [failure(151_000, teeth: 14)]
  expect rig.sparks().size == 9 and rig.losses().is_empty()
}

fn cranked_four(slots: ignition.Slots, degrees: Int, battery_millivolts: u16) -> Engine {
  var engine = Engine(Setup { slots, coils: 2, top_dead_center: degrees * degree })
  engine.run(10s, Controls { starter: true, battery_millivolts })
  engine
}

// The second has its gap badly mounted, 20 degrees after a top dead center.
test "a four that's cranked too weakly to sync says so" {
  engine = each(cranked_four(12, 90, 9000), cranked_four(36, 160, 8000))
  expect engine.firings.is_empty() and engine.losses().is_empty()
  expect engine.sync_failures().size == 1
}

test "on a good battery, a four with a 12-1 starts with nothing to report" {
  engine = cranked_four(12, 90, 12_600)
  expect engine.rpm > 500.0 and engine.sync_failures().is_empty()
}
