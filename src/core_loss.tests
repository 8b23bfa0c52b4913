fn steinmetz(frequency_khz: F64, amplitude_mt: F64) -> F64 {
  2e-6 * frequency_khz.pow(1.4) * amplitude_mt.pow(2.6)
}

fn measured(frequency_khz: Positive, amplitudes: [Amount]) -> Curve {
  var points = List<Point>()
  for amplitude in amplitudes {
    points.push((amplitude, steinmetz(frequency_khz, amplitude)))
  }

  Curve { frequency_khz, points }
}

const curves: Curves = [measured(50.0, [20.0, 100.0, 300.0]), measured(200.0, [10.0, 50.0, 200.0])]

test "a power law is read back exactly between the points" {
  frequency = each(50.0, 51.0, 120.0, 200.0)
  amplitude = each(20.0, 33.0, 100.0, 170.0, 200.0)
  loss = density(curves, frequency, amplitude) else panic("the curves cover this")
  expect (loss / steinmetz(frequency, amplitude)).is_near(1.0, 1e-12)
}

test "the nearest points are used, and not the curve's ends" {
  bent: Curves = [Curve { frequency_khz: 50.0, points: [(1.0, 1.0), (4.0, 4.0), (16.0, 64.0)] }]
  (amplitude, expected) = each((2.0, 2.0), (8.0, 16.0))
  expect density(bent, 50.0, amplitude) is some(loss) and loss.is_near(expected, 1e-12)
}

test "no curve is extended to another frequency or amplitude" {
  expect density(curves, each(49.999, 200.001), 100.0) is none
  expect density(curves, 50.0, each(0.0, 19.999, 300.001)) is none
  expect density([], 50.0, 100.0) is none
}

test "an amplitude within the allowance of an end has the loss that was measured there" {
  (end, side) = each((20.0, -1.0), (300.0, 1.0))
  expect density(curves, 50.0, end * (1.0 + side * 0.9e-9)) == steinmetz(50.0, end)
  expect density(curves, 50.0, end * (1.0 + side * 1.1e-9)) is none
}

test "between two frequencies, both curves have to cover the amplitude" {
  expect density(curves, 50.0, 300.0) is not none and density(curves, 200.0, 10.0) is not none
  expect density(curves, 100.0, each(19.0, 201.0)) is none
}

test "a point at the origin covers small amplitudes, by a straight line" {
  from_zero: Curves = [measured(50.0, [0.0, 20.0]), measured(200.0, [0.0, 20.0])]
  expect density(from_zero, 100.0, 5.0) is some(loss)
    and loss.is_near(steinmetz(100.0, 20.0) / 4.0, 1e-12)
  expect density(from_zero, 100.0, 0.0) == 0.0
}

test "only the two neighboring curves count, even if others cover the amplitude" {
  four: Curves = [
    measured(25.0, [1.0, 300.0]),
    Curve { frequency_khz: 50.0, points: [(10.0, 9.0), (20.0, 9.0)] },
    Curve { frequency_khz: 200.0, points: [(10.0, 4.0), (30.0, 4.0)] },
    measured(400.0, [1.0, 300.0]),
  ]
  expect density(four, 100.0, 15.0) is some(loss) and loss.is_near(6.0, 1e-12)
  expect density(four, 200.0, 25.0) == 4.0
  expect density(four, each(30.0, 50.0, 100.0), 25.0) is none
}

test "rounding doesn't take a loss past the curve's last point" {
  // As floats, 0.3 * (0.7 / 0.3) is more than 0.7.
  awkward: Curves = [Curve { frequency_khz: 50.0, points: [(1.0, 0.3), (200.0, 0.7)] }]
  expect density(awkward, 50.0, 199.99999999999997) == 0.7
}
