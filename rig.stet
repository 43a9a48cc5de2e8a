// A driver on a simulated board, which records what the coils do. Its times are microseconds since
// the rig was made, and never wrap, though the clock that the driver sees does.

pub module

import ./ignition {
  Board, Coil, Driver, DwellOverLimit, Fault, Load, Setup, SyncFailure, SyncLoss, Tick, Timer,
  WheelTooCoarse,
}

pub data Spark { coil: Coil, charged_from: Int, at: Int }

pub type Rig { pub readonly driver: Driver, board: SimulatedBoard }

// The board's clock starts at `clock`. Every timer's interrupt is as late as the setup allows.
pub fn Rig.new(setup: Setup, clock: Tick = 0) -> Rig fails DwellOverLimit | WheelTooCoarse
    uses nothing {
  Rig { driver: Driver(setup), board: SimulatedBoard { clock, latency: setup.timer_latency } }
}

pub fn Rig.now(self) -> Int uses nothing { @board.now }
pub fn Rig.sparks(self) -> [Spark] uses nothing { @board.sparks }
pub fn Rig.losses(self) -> [SyncLoss] uses nothing { @board.losses }
pub fn Rig.sync_failures(self) -> [SyncFailure] uses nothing { @board.sync_failures }
pub fn Rig.faults(self) -> [Fault] uses nothing { @board.faults }
pub fn Rig.is_charging(self) -> Bool uses nothing { @board.charging is not none }

// Lets time pass, and handles the timers' interrupts on the way.
pub fn Rig.run_until(edit self, time: Int) uses nothing {
  require time >= @now()

  while @board.take_interrupt(time) {
    now = @board.tick(@board.now)
    with Board = edit @board { @driver.on_timer(now) }
  }
}

// Handles a tooth that was captured at `at`, which is now or a little earlier.
pub fn Rig.tooth(edit self, at: Int, battery_millivolts: u16, load: Load) uses nothing {
  require at <= @now()

  captured = @board.tick(at)
  with Board = edit @board { @driver.on_tooth(captured, battery_millivolts, load) }
}

type SimulatedBoard {
  clock: Tick,
  latency: u16,
  now: Int = 0,
  expiries: [Int?; 2] = [none; 2],

  // When an expired timer's interrupt will be handled. Revising the timer doesn't take it back.
  interrupt: Int? = none,
  charging: (Coil, Int)? = none,
  sparks: List<Spark> = [],
  losses: List<SyncLoss> = [],
  sync_failures: List<SyncFailure> = [],
  faults: List<Fault> = [],
}

fn SimulatedBoard.tick(self, time: Int) -> Tick { @clock +% u32.wrap(time) }

// Moves on to the next interrupt and returns true, or else moves on to `limit`.
fn SimulatedBoard.take_interrupt(edit self, limit: Int) -> Bool {
  @now = limit
  for expiry in @expiries {
    if expiry is some(at) { @now = min(@now, at + @latency) }
  }

  if @interrupt is some(at) { @now = min(@now, at) }

  for edit expiry in @expiries {
    if expiry is some(at) and at <= @now {
      @interrupt = min(at + @latency, @interrupt else (at + @latency))
      expiry = none
    }
  }

  if @interrupt != @now { return false }
  @interrupt = none
  true
}

SimulatedBoard is Board {
  fn set_timer(edit self, timer: Timer, at: Tick) {
    ahead = Int(i32.wrap(at -% @tick(@now)))
    @expiries[Int(timer)] = @now + max(ahead, 0)
  }

  fn stop_timer(edit self, timer: Timer) { @expiries[Int(timer)] = none }

  fn start_charge(edit self, coil: Coil) {
    if @charging is not none { panic("the driver began a charge during another") }
    @charging = (coil, @now)
  }

  fn fire(edit self, coil: Coil) {
    (charged, charged_from) = @charging.take() else panic("the driver fired with no charge")
    if charged != coil { panic("the driver fired the wrong coil") }
    @sparks.push(Spark { coil, charged_from, at: @now })
  }

  fn log_sync_loss(edit self, loss: SyncLoss) { @losses.push(loss) }
  fn log_sync_failure(edit self, failure: SyncFailure) { @sync_failures.push(failure) }
  fn log_fault(edit self, fault: Fault) { @faults.push(fault) }
}
