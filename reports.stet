// What the driver logs, and the sentence that each report prints as.

import ./ticks { Tick }

pub table LossReason | description: Str {
  early_tooth        | "a tooth came too soon"
  late_tooth         | "a tooth came too late"
  early_gap          | "a gap came before the count was full"
  missed_gap         | "the count was full and no gap came"
  stalled            | "the teeth stopped"
  too_many_faults    | "there were too many faults in one revolution"
}

// `count` is the teeth that had followed the first one after the gap.
pub data SyncLoss { at: Tick, reason: LossReason, count: Int }

pub SyncLoss is Shown {
  fn text(self) -> Text {
    "lost sync at {@at} us, after tooth {@count}: {@reason.description}"
  }
}

// Pulses kept coming, and gave no sync. `teeth` is how many came between their last two gaps, or
// none if they had fewer than two. `expected` is how many the setup calls for.
pub data SyncFailure { at: Tick, teeth: Int?, expected: Int }

pub SyncFailure is Shown {
  fn text(self) -> Text {
    found = if @teeth is some(teeth) {
      "{teeth.with_noun("tooth", "teeth")} came between the last two gaps"
    } else {
      "pulses came with fewer than two gaps"
    }

    "can't sync at {@at} us: {found}, and the setup calls for {@expected} teeth"
  }
}

pub type FaultKind = false_pulse | dropped_tooth

// A fault that was forgiven. `at` is the time of the pulse that showed it. `tooth` is the dropped
// tooth's own number, or that of the one which the false pulse followed.
pub data Fault { kind: FaultKind, at: Tick, tooth: Int }

pub Fault is Shown {
  fn text(self) -> Text {
    match @kind {
      :false_pulse => "forgave a fault at {@at} us: a false pulse came after tooth {@tooth}"
      :dropped_tooth => "forgave a fault at {@at} us: tooth {@tooth} was dropped"
    }
  }
}
