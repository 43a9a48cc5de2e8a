// Times the driver on ten hours of a six at about 5,000 rpm, in which the clock wraps eight times.
// It's also a sample of a Board of your own.

import ignition { Board, Coil, Driver, Fault, Setup, SyncFailure, SyncLoss, Tick, Timer, degree }

const revolutions = 3_000_000

type Registers { timers: [Tick?; 2] = [none; 2], sparks: Int = 0, losses: Int = 0 }

Registers is Board {
  fn set_timer(edit self, timer: Timer, at: Tick) { @timers[Int(timer)] = at }
  fn stop_timer(edit self, timer: Timer) { @timers[Int(timer)] = none }
  fn start_charge(self, _coil: Coil) {}
  fn fire(edit self, _coil: Coil) { @sparks += 1 }
  fn log_sync_loss(edit self, _loss: SyncLoss) { @losses += 1 }
  fn log_sync_failure(self, _failure: SyncFailure) {}
  fn log_fault(self, _fault: Fault) {}
}

// When a timer next expires, if that's before the next tooth.
fn Registers.expiry(self, now: Tick, next_tooth: Tick) -> Tick? {
  var wait = Int(next_tooth -% now)
  for timer in @timers {
    if timer is some(at) { wait = min(wait, max(0, Int(i32.wrap(at -% now)))) }
  }

  at = now +% u32(wait)
  if at == next_tooth { none } else { at }
}

fn main() {
  var driver = Driver(Setup { slots: 36, coils: 3, top_dead_center: 60 * degree })
  var board = Registers {}, now: Tick = 0
  started = Clock.monotonic()
  for revolution in 0..revolutions {
    for tooth in 0..35 {
      period = u32(330 + (revolution + tooth) % 7)
      next_tooth = now +% (if tooth == 0 { 2 * period } else { period })
      while board.expiry(now, next_tooth) is some(at) {
        now = at
        with Board = edit board { driver.on_timer(now) }
      }

      now = next_tooth
      with Board = edit board { driver.on_tooth(now, u16(13_500 + tooth), revolution % 101) }
    }
  }

  micros = (Clock.monotonic() - started).micros()
  each_tooth = 1000.0 * F64(micros) / F64(35 * revolutions)
  Console.print("{board.sparks} sparks and {board.losses} losses in {revolutions} revolutions")
  Console.print("{each_tooth.to_fixed(1)} ns a tooth, including the timers' interrupts")
}
