// An ignition driver for a crank wheel with one missing tooth.

pub module

must not panic

import ./angles
import ./forecast
import ./rotor
import ./tables
import ./ticks
import ./wheel

pub type Dwell = tables.Dwell

pub type AdvanceDegrees = tables.AdvanceDegrees

// A reading of the board's clock, which counts microseconds and wraps.
pub type Tick = ticks.Tick

pub type Slots = wheel.Slots
pub type SyncLoss = wheel.SyncLoss
pub type LossReason = wheel.LossReason
pub type Load = tables.Load
pub type AdvanceTable = tables.AdvanceTable
pub type DwellTable = tables.DwellTable
pub type Angle = angles.Angle
pub type Coil = rotor.Coil
pub type CoilCount = rotor.CoilCount
