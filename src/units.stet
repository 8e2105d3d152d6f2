// Weights are whole kilograms and distances are whole millimeters, so that every comparison with a
// limit is exact. The ranges are well beyond any aircraft, and keep the balance sums within 128
// bits.

pub const max_kg = 1_000_000
pub const max_mm = 200_000

pub type Kg = Int where 0 <= it <= max_kg
pub type PositiveKg = Int where 1 <= it <= max_kg

// A distance aft of the aircraft's datum. It's negative ahead of the datum.
pub type Mm = Int where -max_mm <= it <= max_mm
