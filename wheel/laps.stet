// Times the wheel's revolutions, from gap to gap.

import ../slots { Allowance }
import ../ticks { Tick }

// The times of the teeth on either side of a gap. If tooth 0 was dropped, its time is a guess.
pub data Gap { start: Tick = 0, end: Tick = 0, is_guessed: Bool = false }

// A revolution, which began at the end of this gap, and the faults forgiven in it.
pub data Lap { gap: Gap = Gap {}, faults: Allowance = 0 }

// The microseconds from the end of one gap to the end of the next.
pub fn time_between(first: Gap, second: Gap) -> Int {
  end_to_end = ticks.elapsed(first.end, second.end)
  if not (first.is_guessed or second.is_guessed) { return end_to_end }

  // A guess doubles a period that the clock has rounded, so at a steady speed it can put the time
  // out by two microseconds. The teeth before the gaps are a revolution apart too, and really came.
  start_to_start = ticks.elapsed(first.start, second.start)
  if (end_to_end - start_to_start).abs() <= 2 { start_to_start } else { end_to_end }
}
