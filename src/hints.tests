import ./job { Candidate, Requirement }
import ./samples

fn is_too_short(need: Requirement, candidate: Candidate) -> Bool {
  curve_ends_too_soon(Problem { need, wires: samples.buck().wires, candidate })
}

test "a curve is only too short if a design past its end might work" {
  // By hand, with the smallest gap and this curve, 4 turns reach its last stretch, and 15 give 220
  // µH.
  var need = copy samples.buck().requirement, etd34 = samples.core("ETD34")
  samples.set_magnetization(edit etd34, [(0.0, 0.0), (45.0, 189.0), (50.0, 210.0)])
  (etd34.core.window.length_mm, etd34.core.window.depth_mm) = (10.56, 0.704)
  expect is_too_short(need, etd34)

  match each("window", "heat", "saturated", "on the curve") {
    "window" => etd34.core.window.length_mm = 10.559
    "heat" => need.cooling_w_per_m2_k = 1.0
    "saturated" => samples.set_magnetization(edit etd34, [(0.0, 0.0), (50.0, 210.0), (60.0, 210.0)])
    else => samples.set_magnetization(edit etd34, [(0.0, 0.0), (500.0, 2100.0), (600.0, 2520.0)])
  }

  expect not is_too_short(need, etd34)
}

test "a curve ends by the high part, and might be enough by the low one" {
  // By hand, with the smallest gap, 15 turns drive 75 A, and give 232 µH on this straight line. A
  // nominal part reaches its last stretch at 83 A, and one with 0.02 mm less at 70 A. One with 0.02
  // mm more needs 16 turns.
  var need = copy samples.buck().requirement, etd34 = samples.core("ETD34")
  samples.set_magnetization(edit etd34, [(0.0, 0.0), (210.0, 882.0), (250.0, 1050.0)])
  (etd34.core.window.length_mm, etd34.core.window.depth_mm) = (10.56, 0.704)
  need.inductance_uh = 190.0
  expect not is_too_short(need, etd34)

  samples.set_tolerances(edit etd34, 0.02, 0.0)
  expect is_too_short(need, etd34)

  need.inductance_uh = 220.0
  expect not is_too_short(need, etd34)
}

test "a peak inside the last stretch makes a curve too short, by that stretch's own slope" {
  // No winding that fits gets past the end, and the first stretch gives no inductance.
  var etd34 = samples.core("ETD34")
  samples.set_magnetization(edit etd34, [(0.0, 0.0), (1.0, 0.0), (1e5, 4.2e5)])
  expect is_too_short(samples.buck().requirement, etd34)
}
