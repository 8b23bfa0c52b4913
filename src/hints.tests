import ./circuit
import ./job { Candidate, Gaps, Job, Requirement }
import ./printed { curve_hint, points_hint, reason_for, report_on, tolerance_hint }
import ./samples

// The ETD34, in a material that doesn't saturate as far as it was measured.
fn straight_curve_job() -> Job {
  var entered = samples.job_with(["ETD34"])
  samples.set_magnetization(edit entered.candidates[0], [
    (0.0, 0.0),
    (50.0, 210.0),
    (60.0, 252.0),
    (80.0, 336.0),
    (100.0, 420.0),
  ])
  entered
}

// Keeps only the first points of the material's curve.
fn cut_short(take entered: Job, points: Size) -> Job {
  var changed = entered
  curve = copy changed.candidates[0].material.magnetization[..points]
  samples.set_magnetization(edit changed.candidates[0], curve)
  changed
}

// The example's ETD29, with four of the ferrite's nine points.
fn sparse_etd29_job() -> Job {
  var entered = samples.job_with(["ETD29"])
  samples.set_magnetization(edit entered.candidates[0], [
    (0.0, 0.0),
    (50.0, 210.0),
    (250.0, 362.0),
    (1200.0, 390.0),
  ])
  entered
}

fn is_too_short(need: Requirement, candidate: Candidate) -> Bool {
  curve_ends_too_soon(Problem { need, wires: samples.buck().wires, candidate })
}

test "a core that overheats, as far as its loss curves go" {
  var entered = samples.job_with(["ETD34"])
  samples.set_loss_points(edit entered.candidates[0], [(30.0, 1e4), (200.0, 1e5)])
  expect reason_for(entered).starts_with("It overheats.")
  expect reason_for(entered)
    .ends_with("Other designs couldn't be judged, as the loss curves don't cover their ripple.")
}

test "a reason doesn't blame the window alone, if the magnetization curve ends too soon" {
  var entered = straight_curve_job()
  entered.requirement.inductance_uh = 150.0
  entered.candidates[0].core.window.depth_mm = 4.5
  entered.candidates[0].core.window.length_mm = 16.5
  entered.wires = [samples.wire("1.25 mm")]
  expect report_on(entered).starts_with("1 of 1 core")
  expect reason_for(cut_short(entered, 3))
    .ends_with("Its window holds at most 36 turns. {curve_hint}")
}

test "a reason doesn't blame the heat alone, if the magnetization curve ends too soon" {
  var entered = straight_curve_job()
  entered.requirement.max_temperature_c = 54.0
  expect report_on(entered).starts_with("1 of 1 core")
  reason = reason_for(cut_short(entered, 4))
  expect reason.starts_with("It overheats.")
  expect reason.ends_with(curve_hint)
}

test "a frequency beyond the loss curves is the only reason, even with a short magnetization curve" {
  var entered = samples.job_with(["ETD34"])
  entered.requirement.frequency_khz = 500.0
  expect reason_for(cut_short(entered, 3)) == "The material's loss curves don't cover 500 kHz."
}

test "a core doesn't pass on the slope of a long stretch across the knee" {
  expect report_on(sparse_etd29_job()).starts_with("0 of 1 core")
}

test "a core that's short of inductance might pass with more points" {
  expect reason_for(sparse_etd29_job())
    == "It gives at most 153.1 µH at 5 A, and 220 µH is needed. "
      + "That's with 84 turns and a gap of 2.5 mm. "
      + "More than 84 turns would take it to the magnetization curve's last stretch, or past it. "
      + points_hint
}

test "a core that overheats might pass with more points, and then does" {
  var entered = samples.job_with(["E35 powder"])
  entered.requirement = Requirement {
    ..entered.requirement,
    inductance_uh: 140.0,
    frequency_khz: 50.0,
  }

  expect reason_for(entered)
    == "It overheats. At 100 °C its coolest design makes 3.53 W, and it can shed 3.24 W. "
      + "That's with 52 turns and no gap, in the wire 1.00 mm. "
      + "The copper makes 1.968 W of it, and the core 1.562 W. {points_hint}"

  more: List<circuit.Point> = [(3000.0, 243.0), (3500.0, 273.0), (4500.0, 326.0), (5000.0, 350.0)]
  denser = (more + entered.candidates[0].material.magnetization).sorted_by(point => point.0)
  samples.set_magnetization(edit entered.candidates[0], denser)
  expect report_on(entered).lines()[3]
    == "   1  E35 powder  1.1734     44  1.00 mm  none  142.4  91.83"
}

test "more points aren't suggested for a core that only the last stretch's own slope would pass" {
  expect reason_for(cut_short(samples.job_with(["ETD34"]), 4))
    == "It gives at most 195.8 µH at 5 A, and 220 µH is needed. "
      + "That's with 49 turns and a gap of 2.5 mm. "
      + "More than 49 turns would take it to the magnetization curve's last stretch, or past it. "
      + curve_hint
}

test "a short curve isn't blamed, and more points aren't suggested, if neither would help" {
  var entered = samples.job_with(["E16"])
  entered.candidates[0].core.gap.max_mm = 0.5
  expect reason_for(cut_short(entered, 4))
    == "It gives at most 9.766 µH at 5 A, and 220 µH is needed. "
      + "That's with 12 turns and a gap of 0.5 mm. "
      + "More than 12 turns would take it to the magnetization curve's last stretch, or past it."
}

test "one turn that reaches the last stretch is the whole reason" {
  var entered = samples.job_with(["ETD34"])
  entered.candidates[0].core.gap = Gaps { min_mm: 0, max_mm: 0 }
  expect reason_for(cut_short(entered, 4))
    == "Even one turn at 5 A takes it to the magnetization curve's last stretch, or past it."
}

test "the line about more points comes last" {
  var entered = samples.job_with(["ETD34"])
  entered.requirement.inductance_uh = 197.0
  expect reason_for(cut_short(entered, 4)).ends_with("{curve_hint} {points_hint}")
}

test "more points aren't suggested for a core that's rejected for its loss curves" {
  var entered = samples.job_with(["ETD34"])
  entered.candidates[0].core.gap.max_mm = 1.25
  samples.set_loss_points(edit entered.candidates[0], [(37.5, 5.0), (38.0, 6.0)])
  hopeful = Problem {
    need: entered.requirement,
    wires: entered.wires,
    candidate: entered.candidates[0],
    slope: :own,
  }

  expect search.judge(hopeful) is not :rejected(_)
  expect reason_for(entered).ends_with("that's ±36.14 mT at 100 kHz.")
}

test "the line about tolerances comes after the one about more points" {
  var entered = samples.loose_job("ETD29")
  entered.requirement = Requirement {
    ..entered.requirement,
    inductance_uh: 230.0,
    max_temperature_c: 80.0,
  }

  expect reason_for(entered)
    == "It overheats. At 80 °C its coolest design makes 1.948 W, and it can shed 1.824 W. "
      + "That's with 59 turns and a gap of 2.05 mm, in the wire 1.00 mm. "
      + "The copper makes 1.927 W of it, and the core 0.02066 W. {points_hint} {tolerance_hint}"
}

test "a curve is only too short if a design past its end might work" {
  // By hand, with the smallest gap and this curve, 4 turns reach its last stretch, and 15 give 220
  // µH.
  var need = copy samples.buck().requirement, etd34 = samples.core("ETD34")
  samples.set_magnetization(edit etd34, [(0.0, 0.0), (45.0, 189.0), (50.0, 210.0)])
  (etd34.core.window.length_mm, etd34.core.window.depth_mm) = (10.56, 0.704)
  expect is_too_short(need, etd34)

  match each("window", "heat", "saturated", "on the curve") {
    "window" => etd34.core.window.length_mm = 10.559
    "heat" => need.cooling_w_per_m2_k = 1.0
    "saturated" => samples.set_magnetization(edit etd34, [(0.0, 0.0), (50.0, 210.0), (60.0, 210.0)])
    else => samples.set_magnetization(edit etd34, [(0.0, 0.0), (500.0, 2100.0), (600.0, 2520.0)])
  }

  expect not is_too_short(need, etd34)
}

test "a curve ends by the high part, and might be enough by the low one" {
  // By hand, with the smallest gap, 15 turns drive 75 A, and give 232 µH on this straight line. A
  // nominal part reaches its last stretch at 83 A, and one with 0.02 mm less at 70 A. One with 0.02
  // mm more needs 16 turns.
  var need = copy samples.buck().requirement, etd34 = samples.core("ETD34")
  samples.set_magnetization(edit etd34, [(0.0, 0.0), (210.0, 882.0), (250.0, 1050.0)])
  (etd34.core.window.length_mm, etd34.core.window.depth_mm) = (10.56, 0.704)
  need.inductance_uh = 190.0
  expect not is_too_short(need, etd34)

  samples.set_tolerances(edit etd34, 0.02, 0.0)
  expect is_too_short(need, etd34)

  need.inductance_uh = 220.0
  expect not is_too_short(need, etd34)
}

test "a peak inside the last stretch makes a curve too short, by that stretch's own slope" {
  // No winding that fits gets past the end, and the first stretch gives no inductance.
  var etd34 = samples.core("ETD34")
  samples.set_magnetization(edit etd34, [(0.0, 0.0), (1.0, 0.0), (1e5, 4.2e5)])
  expect is_too_short(samples.buck().requirement, etd34)
}
