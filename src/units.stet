// The kinds of number in a job. Their ranges are far wider than any real part needs, and are there
// to keep the arithmetic finite.
import math { pi }

pub type Positive = F64 where 1e-9 <= it <= 1e9, "must be from 1e-9 to 1e9"
pub type Amount = F64 where it == 0.0 or 1e-9 <= it <= 1e9, "must be 0, or from 1e-9 to 1e9"

// At the upper limit, a part has a tenth of its material's permeability.
pub type Percent = F64 where 0.0 <= it <= 90.0, "must be from 0 to 90"

// Copper's resistance is only linear in the temperature down to about this lower limit.
pub type Celsius = F64 where -200.0 <= it <= 1000.0, "must be from -200 to 1000"

// Lengths are exact, so that rounding never decides whether a winding fits.
pub type Millimeters = Decimal(6)
pub type Length = Millimeters where 0.001 <= it <= 10_000
pub type Spacing = Millimeters where 0 <= it <= 10_000

pub type Money = Decimal(4)
pub type Price = Money where 0 <= it <= 1_000_000_000

// The permeability of free space, in henries per meter.
pub const mu_0 = 4e-7 * pi

pub fn meters(length: Millimeters) -> F64 {
  claim if 0 <= length <= 10_000 { 0.0 <= result <= 10.0 }

  F64(length.units) / 1e9
}

expect meters(2.5) == 0.0025
