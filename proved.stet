// This file is only here for its proofs, and the package's users can't import it.

import ./ignition { Board, Coil, Driver, Fault, Load, SyncFailure, SyncLoss, Tick, Timer }

// With a board that does nothing, the claims below are about the driver's own work.
type IdleBoard {}

IdleBoard is Board {
  fn set_timer(self, _timer: Timer, _at: Tick) {}
  fn stop_timer(self, _timer: Timer) {}
  fn start_charge(self, _coil: Coil) {}
  fn fire(self, _coil: Coil) {}
  fn log_sync_loss(self, _loss: SyncLoss) {}
  fn log_sync_failure(self, _failure: SyncFailure) {}
  fn log_fault(self, _fault: Fault) {}
}

pub fn handle_tooth(edit driver: Driver, at: Tick, millivolts: u16, load: Load) {
  claim never panics
  claim never allocates
  claim terminates

  with Board = IdleBoard {} { driver.on_tooth(at, millivolts, load) }
}

pub fn handle_timer(edit driver: Driver, now: Tick) {
  claim never panics
  claim never allocates
  claim terminates

  with Board = IdleBoard {} { driver.on_timer(now) }
}
