import ./core_loss { Curve }
import ./job { Job, Requirement, Wire }
import ./printed { cheaper_note, lines_of, report_on }
import ./samples
import ./units { Amount }

fn saturation_note(unbiased: Str) -> Text {
  "  Note          It keeps under a tenth of its unbiased {unbiased} µH, so the core may be saturated."
}

// The material has 100 µH/m after its first stretch, which ends at 100 A/m and this flux density.
fn kneed_job(knee_mt: Amount) -> Job {
  var entered = samples.with_ripple(samples.round_job(95.0, 2.0, 100.0, 100), 0.48, 10.0)
  samples.set_magnetization(edit entered.candidates[0], [
    (0.0, 0.0),
    (100.0, knee_mt),
    (2100.0, knee_mt + 200.0),
    (4100.0, knee_mt + 400.0),
  ])
  entered
}

test "a saturated core keeps its rank, and its sheet warns of it" {
  var entered = samples.job_with(["ETD34", "ETD29"])
  entered.requirement = Requirement {
    ..entered.requirement,
    inductance_uh: 4700.0,
    peak_a: 0.2,
    ripple_a: 0.04,
  }

  entered.wires = [Wire { name: "AWG34", copper_mm: 0.1601, outer_mm: 0.1762, price_per_m: 0.0048 }]
  curve = entered.candidates[0].material.magnetization + [(10_000.0, 401.0), (100_000.0, 514.0)]
  for edit candidate in entered.candidates {
    (candidate.core.gap.min_mm, candidate.core.gap.price) = (0, 1)
    samples.set_magnetization(edit candidate, curve)
  }

  expect lines_of(entered)[3..5]
    == ["1 ETD34 1.8895 1745 AWG34 none 4702 96.97", "2 ETD29 2.1136 75 AWG34 0.05 mm 4824 42.03"]
  text = report_on(entered)
  expect text.contains("wire 0.4395\n{saturation_note("16551609")}\n\n") and text.count("Note") == 1
}

test "a sheet that keeps exactly a tenth has no warning" {
  expect report_on(kneed_job(100.0)).ends_with("wire 0.0688\n")
  expect report_on(kneed_job(101.0)).ends_with("wire 0.0688\n{saturation_note("970.6")}\n")
}

test "the warning goes by the nominal part, and comes before the other note" {
  var entered = kneed_job(90.0)
  samples.set_tolerances(edit entered.candidates[0], 0, 15.0)
  samples.set_loss(edit entered.candidates[0], [
    Curve { frequency_khz: 10.0, points: [(8.0, 2.3), (20.0, 15.0), (100.0, 390.0)] },
  ])
  lines = lines_of(entered)
  expect lines.has("Unbiased 1440 µH, from 1224 to 1656") and lines.has("Inductance 136 µH at 2 A")
  expect report_on(entered).ends_with("wire 0.0903\n{saturation_note("1440")}\n{cheaper_note}\n")
}

test "a sheet that has extra turns just to reach the loss curves says so" {
  var entered = samples.job_with(["ETD34"])
  entered.requirement = Requirement {
    ..entered.requirement,
    inductance_uh: 100.0,
    peak_a: 1.0,
    ripple_a: 0.2,
  }

  expect not report_on(entered).contains("Note")

  curves = entered.candidates[0].material.loss.map(curve => Curve {
    ..curve,
    points: copy curve.points[1..],
  })

  samples.set_loss(edit entered.candidates[0], curves)
  text = report_on(entered)
  expect text.lines()[3] == "   1  ETD34  1.6539     27  0.63 mm  0.1 mm  343.6  41.18"
  expect text.ends_with("1.6539 = core 1.4500 + gap 0.1500 + wire 0.0539\n{cheaper_note}\n")
}
