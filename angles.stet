// Crank angles, in hundredths of a degree.

pub const degree = 100
pub const revolution = 360 * degree

// A place on the wheel, measured from the first tooth after the gap.
pub type Angle = Int where 0 <= it < revolution

// How far the crank turns from one tooth to the next. The most is the gap of the coarsest wheel
// that slots.stet can describe.
pub type Sweep = Int where 0 < it <= 60 * degree
