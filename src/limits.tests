// Reports on figures that are on or beside their limits, or at the ends of their ranges.
import ./core_loss { Curve }
import ./job { Gaps, Job, Requirement }
import ./printed { lines_of, reason_for, report_on }
import ./samples
import ./units { Positive }

// The ETD34 with a steady current and no gap, in a window that 10 turns of its thinnest wire fill.
// By hand, those give 543.56234 µH. At 100 °C they make 0.339355 mW.
fn full_window_job() -> Job {
  var entered = samples.job_with(["ETD34"])
  entered.requirement = Requirement {
    ..entered.requirement,
    inductance_uh: 543.56,
    peak_a: 0.1,
    ripple_a: 0.0,
  }

  samples.set_magnetization(edit entered.candidates[0], [(0.0, 0.0), (25.0, 110.0), (50.0, 220.0)])
  edit core = entered.candidates[0].core
  core.gap = Gaps { min_mm: 0, max_mm: 0 }
  (core.window.length_mm, core.window.depth_mm) = (3.52, 1.458)
  entered
}

fn with_room_for_40_turns(take entered: Job) -> Job {
  var changed = entered
  edit window = changed.candidates[0].core.window
  (window.length_mm, window.depth_mm) = (14.5, 1.5)
  changed
}

table Extreme | value: Positive {
  least       | 1e-9
  one         | 1.0
  most        | 1e9
}

test "a sheet that only just passes has the digits to show it" {
  var entered = full_window_job()
  entered.requirement.max_temperature_c = 40.0049
  lines = lines_of(entered)
  expect lines[3] == "1 ETD34 1.4711 10 0.63 mm none 543.562 40.0047"
  expect lines.has("Layers 2 of 5 turns, with 0.05 mm of tape between layers")
  expect lines.has("Depth 1.458 mm of the window's 1.458 mm")
  expect lines.has("Inductance 543.562 µH at 0.1 A")
  expect lines.has("Temperature 40.0047 °C, under the limit of 40.0049 °C")
}

test "a core that only just fails has the digits to show it" {
  var entered = full_window_job()
  entered.requirement.cooling_w_per_m2_k = 0.00115426
  expect reason_for(entered).starts_with(
    "It overheats. At 100 °C its coolest design makes 0.000339355 W, and it can shed 0.000339352 W."
  )

  entered.requirement.inductance_uh = 543.57
  expect reason_for(entered)
    .starts_with("It gives at most 543.56 µH at 0.1 A, and 543.57 µH is needed.")
}

test "turns that give exactly the inductance pass" {
  lines = lines_of(with_room_for_40_turns(samples.round_job(100.0, 2.5, 100.0, 100)))
  expect lines[3] == "1 E35 powder 0.9911 40 0.63 mm none 100 54.72"
  expect lines.has("Inductance 100 µH at 2.5 A") and lines.has("Headroom keeps 100 µH up to 5 A")
}

test "a peak that's exactly on a point belongs to the next stretch" {
  // With 14 turns, the peak is at 800 A/m.
  lines = lines_of(samples.round_job(33.0, 4.0, 150.0, 70))
  expect lines[3] == "1 E35 powder 0.9348 16 0.63 mm none 34.29 54.35"
  expect lines.has("Headroom keeps 33 µH up to 8.75 A")
}

test "a ripple that's exactly where the loss curve begins is on it" {
  lines = lines_of(samples.with_ripple(samples.round_job(145.0, 4.0, 160.0, 110), 0.33, 10.0))
  expect lines[3] == "1 E35 powder 0.9903 40 0.63 mm none 145.5 77.31"
  expect lines.has("Flux density 129.5 mT at the peak, with a ripple of ±5 mT")
  expect lines.has("Losses 1.999 W in the copper, 0.01584 W in the core")
  expect lines.last() == "Cost 0.9903 = core 0.9000 + gap 0.0000 + wire 0.0903"
}

test "exactly the inductance is printed as just that" {
  lines = lines_of(samples.round_job(85.0, 3.0, 170.0, 150))
  expect lines[3] == "1 E35 powder 0.9664 30 0.63 mm none 85 55.49"
  expect lines.has("Inductance 85 µH at 3 A") and lines.has("Headroom keeps 85 µH up to 4 A")
}

test "a ripple that's just past the loss curves has the digits to show it" {
  expect reason_for(samples.with_ripple(samples.round_job(490.0, 3.0, 90.7, 74), 2.2, 50.0))
    .ends_with("With 97 turns and no gap, that's ±100.03 mT at 50 kHz.")
}

test "so has one that's just short of either of its two loss curves" {
  var entered = samples.with_ripple(
    with_room_for_40_turns(samples.round_job(98.0, 2.5, 100.0, 100)),
    0.29999,
    50.0,
  )
  var curves = copy entered.candidates[0].material.loss
  longer = each(0, 1)
  curves[longer].points.insert(0, (0.0, 0.0))
  samples.set_loss(edit entered.candidates[0], curves)
  expect reason_for(entered).ends_with("With 40 turns and no gap, that's ±4.9998 mT at 50 kHz.")
}

test "numbers at the ends of their ranges still give a report" (
  sizes: [Extreme; 9],
  is_gapped: Bool,
  has_ripple: Bool,
  is_loose: Bool,
) {
  var entered = samples.job_with(["ETD34"])
  entered.requirement = Requirement {
    ..entered.requirement,
    inductance_uh: sizes[0].value,
    peak_a: sizes[1].value,
    ripple_a: if has_ripple { sizes[1].value } else { 0.0 },
    frequency_khz: sizes[2].value,
    cooling_w_per_m2_k: sizes[3].value,
  }

  edit candidate = entered.candidates[0]
  candidate.core.area_mm2 = sizes[4].value
  candidate.core.surface_mm2 = sizes[5].value
  candidate.core.gap = if is_gapped {
    Gaps { min_mm: 20, max_mm: 20 }
  } else {
    Gaps { min_mm: 0, max_mm: 0 }
  }

  if is_loose {
    samples.set_tolerances(edit candidate, each(0.000001, 0.899999), each(0.0, 1e-300, 90.0))
  }

  // The third point is on the same line, on whichever side the ranges leave room for it. If they
  // leave none, one stretch is flat.
  (field, flux) = (sizes[6].value, sizes[7].value)
  samples.set_magnetization(
    edit candidate,
    if sizes[6] is :most {
      [(0.0, 0.0), (field / 2.0, max(flux / 2.0, 1e-9)), (field, flux)]
    } else {
      [(0.0, 0.0), (field, flux), (field * 2.0, min(flux * 2.0, 1e9))]
    },
  )
  samples.set_loss(edit candidate, [
    Curve { frequency_khz: 1e-9, points: [(0.0, 0.0), (1e-9, 1e-9), (1e9, sizes[8].value)] },
    Curve { frequency_khz: 1e9, points: [(0.0, 0.0), (1e9, 1e9)] },
  ])

  text = report_on(entered)
  expect text.contains("Winding sheet 1: ETD34") != text.contains("Rejected: ETD34")
}
