// Crank angles, in hundredths of a degree.

pub const degree = 100
pub const revolution = 360 * degree
