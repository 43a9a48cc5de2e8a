// The tables that a mechanic tunes. Their axes are evenly spaced, so a lookup needs no search.
// Beyond the end of an axis, the last entry holds.

import ./angles { degree }

// The engine's load, as a percentage.
pub type Load = Int where 0 <= it <= 100

// Degrees before top dead center.
pub type AdvanceDegrees = Int where -10 <= it <= 50

// The same, in hundredths.
pub type Advance = Int where -10 * degree <= it <= 50 * degree

// A row for each load from 0% to 100% in steps of 25, and a column for each speed from 500 to 6,000
// rpm in steps of 500.
pub type AdvanceTable = [[AdvanceDegrees; 12]; 5]

// The microseconds that a coil charges for.
pub type Dwell = Int where 1 <= it <= 100_000

// An entry for each battery voltage from 6 to 16, in steps of 2.
pub type DwellTable = [Dwell; 6]

const rpm_step = 500
const load_step = 25
const millivolt_step = 2000

pub fn advance_at(cells: AdvanceTable, rpm: Int, load: Load) -> Advance {
  (row, down) = locate(load, first: 0, step: load_step, entries: 5)
  upper = advance_in_row(cells[row], rpm)
  lower = advance_in_row(cells[row + 1], rpm)
  blend(upper, lower, down, load_step) / (rpm_step * load_step / degree)
}

// Degrees, multiplied by `rpm_step`.
type RowAdvance = Int where -10 * rpm_step <= it <= 50 * rpm_step

fn advance_in_row(row: [AdvanceDegrees; 12], rpm: Int) -> RowAdvance {
  (column, across) = locate(rpm, first: 500, step: rpm_step, entries: 12)
  blend(row[column], row[column + 1], across, rpm_step)
}

pub fn dwell_at(cells: DwellTable, millivolts: u16) -> Dwell {
  claim any entry in cells { result <= entry }

  (entry, along) = locate(millivolts, first: 6000, step: millivolt_step, entries: 6)
  blend(cells[entry], cells[entry + 1], along, millivolt_step) / millivolt_step
}

// Returns the first of the two entries that a value lies between, and how far it is past that one.
inline fn locate(value: Int, first: Int, step: Int, entries: Int) -> (Int, Int) {
  along = value.clamp(first, first + step * (entries - 1)) - first
  entry = min(along / step, entries - 2)
  (entry, along - entry * step)
}

// The result is `step` times too large, so that the caller only has to round once.
inline fn blend(from: Int, to: Int, along: Int, step: Int) -> Int {
  claim if 0 <= along <= step { min(from, to) * step <= result <= max(from, to) * step }

  from * step + (to - from) * along
}

// A mild curve for a low-compression engine. The first column is also used for cranking.
pub const stock_advance: AdvanceTable = [
  [4, 14, 22, 28, 32, 36, 38, 40, 40, 40, 40, 40],
  [4, 12, 20, 26, 30, 34, 36, 38, 38, 38, 38, 38],
  [4, 10, 16, 22, 26, 30, 32, 34, 35, 35, 35, 35],
  [4, 8, 13, 18, 22, 26, 28, 30, 32, 32, 32, 32],
  [4, 6, 10, 14, 18, 22, 25, 27, 29, 30, 30, 30],
]

pub const stock_dwell: DwellTable = [7000, 5500, 4400, 3600, 3000, 2600]
