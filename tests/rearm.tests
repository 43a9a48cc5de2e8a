// Setting a timer may take back an interrupt that it has raised and that's still waiting, as on a
// board that clears the timer's flag. The rig's board never does, so these tests have their own.

import random

import ../ignition { Board, Coil, Driver, Fault, Setup, SyncFailure, SyncLoss, Tick, Timer, degree }
import ./helpers/pulses { steady }
import ./helpers/spinner { draw_stock_setup }

// Each interrupt is as late as `latency` allows. The clock doesn't get far enough to wrap.
type RearmingBoard {
  latency: Int,
  now: Int = 0,
  interrupts: [Int?; 2] = [none; 2],
  charged_from: Int? = none,
  charges: List<Int> = [],
}

RearmingBoard is Board {
  fn set_timer(edit self, timer: Timer, at: Tick) {
    @interrupts[Int(timer)] = max(Int(at), @now) + @latency
  }

  fn stop_timer(edit self, timer: Timer) { @interrupts[Int(timer)] = none }
  fn start_charge(edit self, _coil: Coil) { @charged_from = @now }
  fn log_sync_loss(self, _loss: SyncLoss) {}
  fn log_sync_failure(self, _failure: SyncFailure) {}
  fn log_fault(self, _fault: Fault) {}

  fn fire(edit self, _coil: Coil) {
    began = @charged_from.take() else panic("the driver fired with no charge")
    @charges.push(@now - began)
  }
}

fn RearmingBoard.run_until(edit self, edit driver: Driver, time: Int) {
  while @interrupts.filter_map(at => at).min() is some(at) and at <= time {
    @now = at
    @interrupts[if @interrupts[0] == at { 0 } else { 1 }] = none
    with Board = edit self { driver.on_timer(Tick(at)) }
  }

  @now = time
}

// The length of each charge, when every tooth is handled `lag` microseconds after its capture.
fn charges(setup: Setup, teeth: [Int], lag: Int) -> List<Int> {
  var driver = Driver(setup), board = RearmingBoard { latency: setup.timer_latency }
  for at in teeth {
    board.run_until(edit driver, at + lag)
    with Board = edit board { driver.on_tooth(Tick(at), 14_000, 0) }
  }

  board.run_until(edit driver, board.now + 1_000_000)
  expect board.charged_from is none
  board.charges
}

// The charge starts at 73,400 us, and has to end when a timer expires at 76,400.
test "a tooth that's handled as the limit runs out doesn't hold the coil on" {
  setup = Setup {
    slots: 36,
    coils: 3,
    top_dead_center: 63 * degree,
    advance: [[20; 12]; 5],
    dwell: [3000; 6],
    charge_limit: 3100,
  }

  teeth = steady(turns: 3).filter(at => at <= 75_000)
  for last in 76_300..76_400 { expect charges(setup, teeth + [last], lag: 50) == [3100] }
}

// On this board, a timer's interrupt has to take less time than a tooth does. Six more turns should
// bring six more sparks from each coil.
test "every coil fires in every turn, however late the teeth and timers may be" (seed: u32) {
  var rng = random.new(seed)
  for _ in 0..10 {
    var setup = draw_stock_setup(edit rng)
    period = 60_000_000 / ((1000 + rng.below(3001)) * setup.slots)
    latency = min([period - 1, rng.below(period)][rng.below(2)], 500)
    setup.timer_latency = u16(latency)
    lag = [latency, rng.below(latency + 1)][rng.below(2)]
    settled = charges(setup, steady(period, turns: 4, slots: setup.slots), lag).size
    later = charges(setup, steady(period, turns: 10, slots: setup.slots), lag).size
    expect later == settled + 6 * setup.coils
  }
}
