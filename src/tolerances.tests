// What tolerances do to a sheet or a reason.
import ./job { Gaps, Job, Requirement }
import ./printed { curve_hint, lines_of, reason_for, rows_after_gap, tolerance_hint }
import ./samples

// The ETD29 with one gap and one wire, and a loss curve that ends at 50 mT.
fn large_ripple_job() -> Job {
  var entered = samples.loose_job("ETD29")
  entered.requirement = Requirement {
    ..entered.requirement,
    inductance_uh: 100.0,
    peak_a: 2.0,
    ripple_a: 1.45,
  }

  entered.wires = [samples.wire("0.80 mm")]
  (entered.candidates[0].core.gap.min_mm, entered.candidates[0].core.gap.max_mm) = (0.5, 0.5)
  samples.set_loss_points(edit entered.candidates[0], [(0.0, 0.0), (25.0, 1.4), (50.0, 9.2)])
  entered
}

test "a sheet with tolerances has three rows to order and inspect by" {
  var entered = samples.loose_job("ETD29")
  entered.requirement.inductance_uh = 100.0
  edit gaps = entered.candidates[0].core.gap
  (gaps.max_mm, gaps.step_mm) = (1.5, 0.1)
  expect lines_of(entered)[3] == "1 ETD29 1.3038 30 0.63 mm 1 mm 105.3 75.75"
  expect rows_after_gap(entered) == [
    "Tolerances gap 0.95 to 1.05 mm, permeability ±25%",
    "Unbiased 118.6 µH, from 113.3 to 124.1",
    "AL 131.8 nH, from 125.9 to 137.9",
  ]
}

test "a gap that's smaller than its tolerance may close" {
  entered = samples.choke_job("ETD34", 0.03, 0.03)
  expect lines_of(entered)[3] == "1 ETD34 1.6379 19 0.63 mm 0.03 mm 436.9 40.09"
  expect lines_of(entered).has("Headroom keeps 400 µH up to 0.1034 A")
  expect rows_after_gap(entered) == [
    "Tolerances gap 0 to 0.08 mm",
    "Unbiased 850.3 µH, from 446.8 to 1962",
    "AL 2356 nH, from 1238 to 5436",
  ]
}

test "a sheet with no gap never names the gap's tolerance" {
  var entered = samples.choke_job("ETD29", 0, 0.5)
  expect lines_of(entered)[3] == "1 ETD29 1.1178 10 0.63 mm none 431.8 40.05"
  expect rows_after_gap(entered) == []

  samples.set_tolerances(edit entered.candidates[0], 0.05, 12.345)
  expect rows_after_gap(entered)[0] == "Tolerances permeability ±12.345%"
}

test "a sheet names only the permeability, if its gap has no tolerance" {
  var entered = samples.loose_job("ETD34")
  samples.set_tolerances(edit entered.candidates[0], 0, 25.0)
  expect rows_after_gap(entered)[0] == "Tolerances permeability ±25%"
}

test "a sheet has the high part's peak, and the largest ripple with its loss" {
  lines = lines_of(samples.loose_job("ETD34"))
  expect lines[3] == "1 ETD34 1.6976 47 0.63 mm 1.7 mm 222.2 92.94"
  expect lines.has("Flux density 270.4 mT at the peak, with a ripple of ±32.21 mT")
  expect lines.has("Losses 3.091 W in the copper, 0.02141 W in the core")
}

test "a powder core's whole inductance follows its permeability" {
  var entered = samples.job_with(["E35 powder"])
  entered.requirement = Requirement {
    ..entered.requirement,
    inductance_uh: 120.0,
    ripple_a: 0.8,
    frequency_khz: 50.0,
  }

  samples.set_tolerances(edit entered.candidates[0], 0, 8.0)
  samples.set_magnetization(edit entered.candidates[0], [
    (0.0, 0.0),
    (500.0, 50.0),
    (1000.0, 95.0),
    (2000.0, 171.0),
    (3000.0, 235.0),
    (4000.0, 288.0),
    (5000.0, 333.0),
    (6500.0, 390.0),
    (8000.0, 436.0),
    (12000.0, 527.0),
  ])
  lines = lines_of(entered)
  expect lines[3] == "1 E35 powder 1.0842 49 0.80 mm none 121.8 96.68"
  expect lines.has("Headroom keeps 120 µH up to 5.593 A")
  expect lines.has("Flux density 265.5 mT at the peak, with a ripple of ±15.34 mT")
  expect rows_after_gap(entered) == [
    "Tolerances permeability ±8%",
    "Unbiased 294.3 µH, from 270.7 to 317.8",
    "AL 122.6 nH, from 112.8 to 132.4",
  ]
}

test "on steel's curve, a sheet's headroom starts by the low part and ends by the high one" {
  var entered = samples.job_with(["ETD34"])
  entered.requirement = Requirement {
    ..entered.requirement,
    inductance_uh: 3000.0,
    peak_a: 1.0,
    ripple_a: 0.0,
  }

  entered.candidates[0].core.gap = Gaps { min_mm: 0.05, max_mm: 0.3, step_mm: 0.05, price: 0.15 }
  samples.set_tolerances(edit entered.candidates[0], 0.02, 12.5)
  samples.set_magnetization(edit entered.candidates[0], [
    (0.0, 0.0),
    (40.0, 40.0),
    (80.0, 240.0),
    (120.0, 560.0),
    (180.0, 900.0),
    (300.0, 1180.0),
    (600.0, 1380.0),
    (2000.0, 1550.0),
  ])
  lines = lines_of(entered)
  expect lines[3] == "1 ETD34 1.7340 63 0.63 mm 0.1 mm 3019 43.05"
  expect rows_after_gap(entered) == [
    "Tolerances gap 0.08 to 0.12 mm, permeability ±12.5%",
    "Unbiased 2509 µH, from 2153 to 2954",
    "AL 632.2 nH, from 542.6 to 744.3",
  ]
  expect lines.has("Headroom keeps 3000 µH only from 0.1136 A up to 1.065 A")
  expect lines.has("Flux density 843.8 mT at the peak, with a ripple of ±0 mT")
}

test "a reason gives the inductance and the turns that hold across the tolerances" {
  expect reason_for(samples.loose_job("E25"))
    == "It gives at most 190.7 µH at 5 A, and 220 µH is needed. "
      + "That's with 72 turns and a gap of 2.5 mm. "
      + "More than 83 turns would take it to the magnetization curve's last stretch, or past it."
}

test "a tolerance can be all that takes one turn to the last stretch" {
  // One turn of 30 A is 382 A/m, and the high part's last stretch begins at 500 / 1.5.
  var entered = samples.choke_job("ETD34", 0, 0)
  entered.requirement = Requirement {
    ..entered.requirement,
    inductance_uh: 0.01,
    peak_a: 30.0,
    ripple_a: 0.0,
  }

  samples.set_tolerances(edit entered.candidates[0], 0, 50.0)
  expect reason_for(entered)
    == "Even one turn at 30 A takes it to the magnetization curve's last stretch, or past it. "
      + tolerance_hint
}

test "a design isn't judged if only its high part's ripple is off the loss curves" {
  expect reason_for(large_ripple_job())
    == "The material's loss curves don't cover the ripple of any design with enough inductance. "
      + "With 23 turns and a gap of 0.5 mm, that's ±54.78 mT at 100 kHz. {curve_hint} "
      + tolerance_hint
}
