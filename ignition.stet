// An ignition driver for a crank wheel with one missing tooth.

pub module

must not panic

import ./ticks

// A reading of the board's clock, which counts microseconds and wraps.
pub type Tick = ticks.Tick
