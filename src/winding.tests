const window = Window { length_mm: 3, depth_mm: 1, perimeter_mm: 40 }

test "a window can be filled exactly, and takes no turn more" {
  // Three layers of 0.3 mm and two tapes of 0.05 mm come to just 1 mm.
  expect pack(30, window, 0.3, 0.05)
    == Winding { turns: 30, layers: 3, turns_per_layer: 10, last_layer_turns: 10, depth_mm: 1 }
  expect pack(31, window, 0.3, 0.05) is none
  expect pack(30, window, 0.3, 0.050001) is none
  expect pack(30, window, 0.300001, 0) is none
}

test "the last layer may be short" {
  expect pack(11, window, 0.3, 0)
    == Winding { turns: 11, layers: 2, turns_per_layer: 10, last_layer_turns: 1, depth_mm: 0.6 }
  expect pack(4, window, 0.3, 5)
    == Winding { turns: 4, layers: 1, turns_per_layer: 4, last_layer_turns: 4, depth_mm: 0.3 }
}

test "a wire that's thicker than either side doesn't fit" {
  expect pack(1, window, 1.1, 0) is none
  expect pack(1, Window { ..window, depth_mm: 9 }, 3.1, 0) is none
}

test "the wire is as long as its turns, measured one by one" {
  turns = each(1..=30)
  winding = pack(turns, window, 0.3, 0.05) else panic("30 turns fit")
  var length_mm = 0.0
  for turn in 0..turns {
    length_mm += 40.0 + 2.0 * pi * (0.15 + 0.35 * F64(turn / 10))
  }

  expect winding.wire_length(window, 0.3, 0.05).is_near(length_mm / 1000.0, 1e-12)
}
