// Lists the times of a wheel's teeth, and plays them to a driver. Tooth 0 comes at time 0, and
// begins turn 1.

import ../../ignition { Allowance, Fault, Load, RevLimit, Setup, SyncFailure, SyncLoss, Tick }
import ../../rig { Rig, Spark }

// A tooth that gives no pulse, from one turn to another or else to the end.
pub data Chip { tooth: Int, from_turn: Int = 1, to_turn: Int? = none }

fn Chip.hides(self, turn: Int, tooth: Int) -> Bool {
  tooth == @tooth and @from_turn <= turn <= (@to_turn else turn)
}

// `passed` has the time at which each slot goes by the sensor.
fn teeth_of(passed: [Int], slots: Int, chip: Chip?) -> List<Int> {
  var times = List<Int>()
  for slot, at in passed {
    (turn, tooth) = (slot / slots + 1, slot % slots)
    is_chipped = chip is some(found) and found.hides(turn, tooth)
    if tooth != slots - 1 and not is_chipped { times.push(at) }
  }

  times
}

// A slot passes every `period` microseconds.
pub fn steady(
  period: Int = 1000,
  turns: Size = 10,
  slots: Size = 36,
  chip: Chip? = none,
) -> List<Int> {
  teeth_of(List.filled_by(turns * slots, slot => slot * period), slots, chip)
}

// A slot needn't take a whole number of microseconds, so each time is rounded down.
pub fn at_rpm(rpm: Int, turns: Size = 10, slots: Size = 36, chip: Chip? = none) -> List<Int> {
  teeth_of(List.filled_by(turns * slots, slot => slot * 60_000_000 / (rpm * slots)), slots, chip)
}

// Ten turns, from the period of each turn's slots.
pub fn uneven(slots: Size, period: fn(Int, Int) -> Int, chip: Chip? = none) -> List<Int> {
  var passed = List<Int>(), now = 0
  for turn in 1..=10 {
    for slot in 0..slots {
      passed.push(now)
      now += period(turn, slot)
    }
  }

  teeth_of(passed, slots, chip)
}

// A driver's setup, and all that it's given apart from the pulses.
pub data Player {
  setup: Setup,
  millivolts: u16 = 14_000,
  load: Load = 30,
  clock: Tick = 0,

  // The microseconds from a tooth's capture to its interrupt.
  tooth_latency: Int = 0,
}

pub fn Player.allowing(self, fault_allowance: Allowance) -> Player {
  Player { ..self, setup: Setup { ..@setup, fault_allowance } }
}

pub fn Player.limited_to(self, rev_limit: RevLimit?) -> Player {
  Player { ..self, setup: Setup { ..@setup, rev_limit } }
}

// The pulses may be listed in any order.
pub fn Player.play(self, pulses: [Int]) -> Run {
  var run = Run { rig: Rig(@setup, @clock) }
  for at in pulses.sorted() {
    run.rig.run_until(at + @tooth_latency)
    run.rig.tooth(at, @millivolts, @load)
    note_change(edit run.sync_changes, run.is_synced(), at)
    note_change(edit run.limiter_changes, run.rig.driver.is_limiting(), at)
  }

  run
}

fn note_change(edit changes: List<Int>, is_on: Bool, at: Int) {
  if is_on != (changes.size % 2 == 1) { changes.push(at) }
}

// The lists have the pulses at which sync, and the limiter, came on and went off, by turns.
pub data Run { rig: Rig, sync_changes: List<Int> = [], limiter_changes: List<Int> = [] }

pub fn Run.is_synced(self) -> Bool { @rig.driver.is_synced() }
pub fn Run.sparks(self) -> [Spark] { @rig.sparks() }
pub fn Run.losses(self) -> [SyncLoss] { @rig.losses() }
pub fn Run.sync_failures(self) -> [SyncFailure] { @rig.sync_failures() }
pub fn Run.faults(self) -> [Fault] { @rig.faults() }
pub fn Run.has_charged(self) -> Bool { @rig.is_charging() or not @sparks().is_empty() }

pub fn Run.has_logged(self) -> Bool { @losses().size + @sync_failures().size + @faults().size > 0 }
