import ./job { Wire }
import ./samples
import ./winding { Winding }

fn coil(length_m: F64, price_per_m: Price) -> Coil {
  Coil {
    wire: Wire { name: "wire", copper_mm: 1, outer_mm: 1, price_per_m },
    winding: Winding { turns: 1, layers: 1, turns_per_layer: 1, last_layer_turns: 1, depth_mm: 1 },
    length_m,
  }
}

test "wire is charged by the millimeter, rounded up" {
  expect of_wire(coil(2.0, 0.11)) == 0.22
  expect of_wire(coil(2.0001, 10)) == 20.01
  expect of_wire(coil(2.0001, 0.11)) == 0.2202
}

test "a cost that's too large to count is a failure" {
  expect of_wire(coil(each(2e5, 1e7, 1e17), 1_000_000_000)) fails TooLarge {}
}

test "a gap is charged only if it's ground to order" {
  etd34 = samples.core("ETD34").core
  expect Bill(etd34, 0, false, 0.25).total() == 1.7
  expect Bill(etd34, 0.5, false, 0.25).total() == 1.85
  expect Bill(etd34, 0.5, true, 0.25).total() == 1.7
}
