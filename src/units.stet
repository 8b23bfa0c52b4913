// The kinds of number in a job. Their ranges are far wider than any real part needs, and are there
// to keep the arithmetic finite.

// Lengths are exact, so that rounding never decides whether a winding fits.
pub type Millimeters = Decimal(6)
pub type Length = Millimeters where 0.001 <= it <= 10_000
pub type Spacing = Millimeters where 0 <= it <= 10_000

pub fn meters(length: Millimeters) -> F64 { F64(length.units) / 1e9 }

expect meters(2.5) == 0.0025
