// An ignition driver for a crank wheel with one missing tooth.

pub module

must not panic

import ./ticks
import ./wheel

// A reading of the board's clock, which counts microseconds and wraps.
pub type Tick = ticks.Tick

pub type Slots = wheel.Slots
pub type SyncLoss = wheel.SyncLoss
pub type LossReason = wheel.LossReason
