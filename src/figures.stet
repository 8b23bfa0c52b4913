// Writes numbers for people to read.
import ./units { Millimeters }

const usual_digits = 4

// Rounds to that many significant digits, but never to less than a whole number.
pub fn figure(value: F64, digits: Int = usual_digits) -> Text {
  if value == 0.0 { return "0" }
  magnitude = value.abs().log10().floor().to_int() else panic("a job's ranges keep figures finite")
  value.to_fixed((digits - 1 - magnitude).clamp(0, 100)).without_trailing_zeros()
}

fn digits_apart(value: F64, limit: F64) -> Int {
  var digits = usual_digits
  while value != limit and digits < 17 and figure(value, digits) == figure(limit, digits) {
    digits += 1
  }

  digits
}

// Writes a value and its limit with enough digits to tell them apart, so that a near miss doesn't
// look like a pass, or the other way around.
pub fn apart(value: F64, limit: F64) -> (Text, Text) {
  digits = digits_apart(value, limit)
  (figure(value, digits), figure(limit, digits))
}

// Writes a value with enough digits to tell it from each of these limits.
pub fn apart_from_all(value: F64, limits: [F64]) -> Text {
  figure(value, limits.map(limit => digits_apart(value, limit)).max() else usual_digits)
}

pub fn mm(length: Millimeters) -> Text { "{length.text().without_trailing_zeros()} mm" }

test figure {
  231.7449   => "231.7"
  0.00225049 => "0.00225"
  220.0      => "220"
  123456.7   => "123457"
  -40.0      => "-40"
  0.0        => "0"
}

expect apart(231.7449, 220.0) == ("231.7", "220")
expect apart(219.9991, 220.0) == ("219.999", "220")
expect apart(220.0, 220.0) == ("220", "220")
expect apart_from_all(100.0312, [80.0, 100.0]) == "100.03" and apart_from_all(100.0312, []) == "100"
expect mm(1.5) == "1.5 mm" and mm(10) == "10 mm"
