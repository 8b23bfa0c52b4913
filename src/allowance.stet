// Compares a computed figure with its limit. Rounding can leave a figure that's exactly on its
// limit to either side of it, so one within a part in a billion counts as on it.

// Returns the highest limit that the figure counts as reaching.
pub fn raised(figure: F64) -> F64 {
  claim (result >= 0.0) == (figure >= 0.0)
  claim if figure >= 0.0 { figure <= result }

  figure * 1.000_000_001
}

pub proof fn raising_keeps_order(less: F64, more: F64) {
  claim if less <= more { raised(less) <= raised(more) }
  claim if less == more { raised(less) == raised(more) }
}

// Returns true if the figure is on the limit or above it.
pub fn reaches(figure: F64, limit: F64) -> Bool { limit <= raised(figure) }

// A figure on its limit is never refused, and one that really misses it is never let through.
pub proof fn allowance_is_small(figure: F64, limit: F64) {
  require 0.0 <= figure <= 1e9, 1e-9 <= limit <= 1e9
  claim if figure >= limit * (1.0 - 0.999e-9) { reaches(figure, limit) }
  claim if reaches(figure, limit) { figure >= limit * (1.0 - 1.001e-9) }
}

// Returns the limit if the figure is on it, and otherwise the figure.
pub fn settled(figure: F64, limit: F64) -> F64 {
  if reaches(figure, limit) and reaches(limit, figure) { limit } else { figure }
}

expect reaches(each(99.999_999_91, 100.0, 101.0), 100.0) and not reaches(99.999_999_89, 100.0)
expect settled(each(99.999_999_91, 100.000_000_09), 100.0) == 100.0
expect settled(each(99.999_999_89, 100.000_000_11), 100.0) != 100.0
