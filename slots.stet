// Which wheels the driver accepts.

import ./angles { revolution }

// The teeth that a wheel would have without its gap, so 36 for a 36-1 wheel. The angle from one
// tooth to the next has to be exact.
//
// The driver needs more slots than this type does, as `Need` says below. Wheels of 12, 15 and 16
// slots are in the type so that a setup can name one, and get a refusal that says what's wrong. If
// the type were narrower, that setup would panic or fail to compile.
pub type Slots = Int where 12 <= it <= 120 and revolution % it == 0

// How many faults may be forgiven in a revolution.
pub type Allowance = Int where 0 <= it <= 4

// A setup has a need if its allowance is at least `from_allowance`.
//
// On a wheel that's too coarse to sync, a cranking engine can slow enough in one slot to pass for
// the gap, and gain enough speed across the real gap to hide it. On one that's too coarse to
// forgive, a spark that waits for a dropped tooth would be too far out.
table Need | fewest_slots: Int | from_allowance: Int | needed_by: Str {
  sync     | 18                | 0                   | "the driver"
  forgive  | 36                | 1                   | "a fault allowance"
}

// The first need that a wheel might not meet.
fn need_at_stake(slots: Slots) -> Need {
  if slots < Need.sync.fewest_slots { :sync } else { :forgive }
}

pub fn check_wheel(slots: Slots, allowance: Allowance) fails WheelTooCoarse {
  need = need_at_stake(slots)
  if slots < need.fewest_slots and allowance >= need.from_allowance {
    fail WheelTooCoarse { slots }
  }
}

// The setup has too few slots to find the gap by, or too few for its fault allowance.
pub data WheelTooCoarse { slots: Slots }

pub WheelTooCoarse is Shown {
  fn text(self) -> Text {
    need = need_at_stake(@slots)
    "{need.needed_by} needs a wheel of {need.fewest_slots} slots or more, and this one has {@slots}"
  }
}
