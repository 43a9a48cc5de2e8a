// These tests make the board's calls by hand. At 1,000 us a slot, the crank turns at 1,666 rpm.

type Pins { timers: [Tick?; 2] = [none; 2], charging: Coil? = none, sparks: Int = 0 }

Pins is Board {
  fn set_timer(edit self, timer: Timer, at: Tick) { @timers[Int(timer)] = at }
  fn stop_timer(edit self, timer: Timer) { @timers[Int(timer)] = none }
  fn start_charge(edit self, coil: Coil) { @charging = coil }
  fn log_sync_loss(self, _loss: SyncLoss) {}
  fn log_sync_failure(self, _failure: SyncFailure) {}
  fn log_fault(self, _fault: Fault) {}

  fn fire(edit self, coil: Coil) {
    expect @charging.take() == coil
    @sparks += 1
  }
}

with Board = Pins {}

// The spark is due 44 degrees after the first tooth, and at 14 volts the dwell is 3,000 us.
const six = Setup { slots: 36, coils: 3, top_dead_center: 64 * degree, advance: [[20; 12]; 5] }

fn Driver.teeth(edit self, times: [Tick]) {
  for at in times { @on_tooth(at, 14_000, 0) }
}

// Sync comes at 100,000 us, and the charge starts 1,400 us later. Its limit is at 110,300.
fn charging_driver() -> Driver {
  var driver = Driver(six)
  driver.teeth([61_000, 62_000])
  for at in 64_000..=98_000 by 1000 { driver.teeth([Tick(at)]) }
  driver.teeth([100_000, 101_000])
  expect Board.timers == [101_400, 601_000] and Board.charging is none
  driver.on_timer(101_400)
  expect Board.charging == 0
  driver
}

test "the spark timer is revised as the crank speeds up" {
  var driver = charging_driver()
  driver.teeth([101_900, 102_700, 103_400])
  expect Board.timers == [110_300, 103_680]
  driver.on_timer(103_679)
  expect Board.sparks == 0
  driver.on_timer(103_680)
  driver.on_timer(103_680)
  expect Board.sparks == 1 and Board.charging is none
}

test "a tooth that was captured just before a charge began doesn't cut it short" {
  var driver = charging_driver()
  driver.teeth([101_399])
  expect Board.charging == 0
}

test "a loss of sync is logged, and leaves a spark where it was planned" {
  var driver = charging_driver()
  driver.teeth([102_000, 103_000, 104_000, 104_100, 104_110])
  expect Board.log_sync_loss.calls.map(call => call.args.loss)
    == [SyncLoss { at: 104_100, reason: :early_tooth, count: 4 }]

  expect Board.timers == [110_300, 104_400] and Board.charging == 0
}

// The coil fires at 105,400 us, which is after tooth 11 of the new count, or after tooth 12.
test "a count goes on unless a coil is still charging a third of the way through it" {
  (period, is_synced) = each((250, true), (240, false))
  var driver = charging_driver()
  for slot in 0..=40 {
    at = Tick(101_450 + slot * period)
    driver.on_timer(at)
    if slot % 36 != 3 { driver.teeth([at]) }
  }

  expect Board.sparks == 1 and driver.is_synced() == is_synced
}

test "a flood of teeth can't hold a coil on" {
  var driver = charging_driver()
  for at in 101_401..=105_400 { driver.teeth([Tick(at)]) }
  expect Board.sparks == 1 and Board.charging is none
}

test "when the teeth stop, the coil fires, the stall is logged and the timers stop" {
  var driver = charging_driver()
  expect Board.timers == [110_300, 105_400]
  driver.on_timer(105_400)
  expect Board.sparks == 1 and Board.timers == [none, 601_000]
  driver.on_timer(601_000)
  expect Board.log_sync_loss.calls.map(call => call.args.loss.reason) == [:stalled]
  expect Board.timers == [none, none] and not driver.is_synced() and driver.rpm() == 0
}

expect Driver(Setup { ..six, charge_limit: 7099 }) fails DwellOverLimit {
  dwell: 7000,
  longest: 6999,
}

expect not Driver(Setup { ..six, charge_limit: 7100 }).is_synced()

test "a fault allowance is refused on a wheel of under 36 slots" {
  slots: Slots = each(18, 30, 32)
  fault_allowance: Allowance = each(1..=4)
  expect Driver(Setup { ..six, slots, fault_allowance }) fails WheelTooCoarse { slots }
  expect Driver(Setup { ..six, slots, fault_allowance: 0 }) succeeds
  expect Driver(Setup { ..six, slots: 36, fault_allowance }) succeeds
}

test "a wheel of under 18 slots is refused" {
  slots: Slots = each(12, 15, 16)
  expect Driver(Setup { ..six, slots, fault_allowance: each(0, 1) }) fails WheelTooCoarse { slots }
}

test "a setup with too long a dwell and too coarse a wheel is refused for the dwell" {
  (charge_limit, refusal) = each(
    (7099, "a dwell of 7000 us is over the 6999 us that charge_limit and timer_latency allow"),
    (7100, "the driver needs a wheel of 18 slots or more, and this one has 16"),
  )

  setup = Setup { slots: 16, coils: 2, top_dead_center: 90 * degree, charge_limit }
  var printed = ""
  _ = Driver(setup) catch e { printed = "{e}" }
  expect printed == refusal
}

expect "{WheelTooCoarse { slots: 16 }}"
  == "the driver needs a wheel of 18 slots or more, and this one has 16"

expect "{WheelTooCoarse { slots: 30 }}"
  == "a fault allowance needs a wheel of 36 slots or more, and this one has 30"
