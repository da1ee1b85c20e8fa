// Every quantity is a whole number. The units are chosen so that products need no rounding:
// milliamps times milliohms are microvolts, and milliamps times milliseconds are microcoulombs.

pub type Milliamps = Int  // A positive current charges the cells.
pub type Microvolts = Int
pub type Microcoulombs = Int
pub type Microdegrees = Int  // Celsius
pub type Milliohms = Int where 1 <= it <= 65_535

pub const microcoulombs_per_mah = 3_600_000
pub const degree: Microdegrees = 1_000_000

// The simulation moves in ticks of this length.
pub const tick_ms = 10
