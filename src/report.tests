import ./core_loss { Curve }
import ./job { Candidate, Gaps, Job, Wire }
import ./units { Amount, Length, Positive, Spacing }
import ./problem { Problem }
import ./samples
import ./search
import ./circuit

fn report_on(entered: Job) -> Text { write(entered.requirement, ranking.rank(entered)) }

// Returns the lines of the report, with single spaces between their words.
fn lines_of(entered: Job) -> List<Text> {
  report_on(entered).lines().map(line => line.words().list().join(" "))
}

// Returns the lines under the heading of a rejection.
fn reason_for(entered: Job) -> Text {
  report_on(entered).lines()[3..].map(line => line.trim()).join(" ")
}

test "a window that's too shallow" {
  var entered = samples.job_with(["ETD34"])
  entered.candidates[0].core.window.depth_mm = 0.5
  expect reason_for(entered) == "Every wire is too thick for its window."
}

test "a current beyond the magnetization curve" {
  var entered = samples.job_with(["ETD34"])
  entered.requirement.peak_a = 1000.0
  expect reason_for(entered)
    == "Even one turn at 1000 A takes it to the magnetization curve's last stretch, or past it."
}

test "a core that saturates for want of a gap" {
  var entered = samples.job_with(["ETD34"])
  entered.candidates[0].core.gap = Gaps { min_mm: 0, max_mm: 0 }
  expect reason_for(entered)
    == "It gives at most 1.73 µH at 5 A, and 220 µH is needed. That's with 1 turn and no gap. "
      + "More than 7 turns would take it to the magnetization curve's last stretch, or past it."
}

test "a ripple beyond the loss curves" {
  var entered = samples.job_with(["ETD34"])
  samples.set_loss_points(edit entered.candidates[0], [(100.0, 50.0), (200.0, 400.0)])
  expect reason_for(entered)
    == "The material's loss curves don't cover the ripple of any design with enough inductance. "
      + "With 44 turns and a gap of 1.25 mm, that's ±36.14 mT at 100 kHz."
}

test "a core that overheats, as far as its loss curves go" {
  var entered = samples.job_with(["ETD34"])
  samples.set_loss_points(edit entered.candidates[0], [(30.0, 1e4), (200.0, 1e5)])
  expect reason_for(entered).starts_with("It overheats.")
  expect reason_for(entered)
    .ends_with("Other designs couldn't be judged, as the loss curves don't cover their ripple.")
}

const curve_note = "Other designs couldn't be judged, as the magnetization curve ends too soon."

// The ETD34, in a material that doesn't saturate as far as it was measured.
fn straight_curve_job() -> Job {
  var entered = samples.job_with(["ETD34"])
  samples.set_magnetization(edit entered.candidates[0], [
    (0.0, 0.0),
    (50.0, 210.0),
    (60.0, 252.0),
    (80.0, 336.0),
    (100.0, 420.0),
  ])
  entered
}

// Keeps only the first points of the material's curve.
fn cut_short(take entered: Job, points: Size) -> Job {
  var changed = entered
  curve = copy changed.candidates[0].material.magnetization[..points]
  samples.set_magnetization(edit changed.candidates[0], curve)
  changed
}

test "a reason doesn't blame the window alone, if the magnetization curve ends too soon" {
  var entered = straight_curve_job()
  entered.requirement.inductance_uh = 150.0
  entered.candidates[0].core.window.depth_mm = 4.5
  entered.candidates[0].core.window.length_mm = 16.5
  entered.wires = [samples.wire("1.25 mm")]
  expect report_on(entered).starts_with("1 of 1 core")
  expect reason_for(cut_short(entered, 3))
    .ends_with("Its window holds at most 36 turns. {curve_note}")
}

test "a reason doesn't blame the heat alone, if the magnetization curve ends too soon" {
  var entered = straight_curve_job()
  entered.requirement.max_temperature_c = 54.0
  expect report_on(entered).starts_with("1 of 1 core")
  reason = reason_for(cut_short(entered, 4))
  expect reason.starts_with("It overheats.")
  expect reason.ends_with(curve_note)
}

test "a frequency beyond the loss curves is the only reason, even with a short magnetization curve" {
  var entered = samples.job_with(["ETD34"])
  entered.requirement.frequency_khz = 500.0
  expect reason_for(cut_short(entered, 3)) == "The material's loss curves don't cover 500 kHz."
}

// The example's ETD29, with four of the ferrite's nine points.
fn sparse_etd29_job() -> Job {
  var entered = samples.job_with(["ETD29"])
  samples.set_magnetization(edit entered.candidates[0], [
    (0.0, 0.0),
    (50.0, 210.0),
    (250.0, 362.0),
    (1200.0, 390.0),
  ])
  entered
}

test "a core doesn't pass on the slope of a long stretch across the knee" {
  expect report_on(sparse_etd29_job()).starts_with("0 of 1 core")
}

const points_hint = "It might pass with more points on the magnetization curve."

test "a core that's short of inductance might pass with more points" {
  expect reason_for(sparse_etd29_job())
    == "It gives at most 153.1 µH at 5 A, and 220 µH is needed. "
      + "That's with 84 turns and a gap of 2.5 mm. "
      + "More than 84 turns would take it to the magnetization curve's last stretch, or past it. "
      + points_hint
}

test "a core that overheats might pass with more points, and then does" {
  var entered = samples.job_with(["E35 powder"])
  entered.requirement = Requirement {
    ..entered.requirement,
    inductance_uh: 140.0,
    frequency_khz: 50.0,
  }

  expect reason_for(entered)
    == "It overheats. At 100 °C its coolest design makes 3.53 W, and it can shed 3.24 W. "
      + "That's with 52 turns and no gap, in the wire 1.00 mm. "
      + "The copper makes 1.968 W of it, and the core 1.562 W. {points_hint}"

  more: List<circuit.Point> = [(3000.0, 243.0), (3500.0, 273.0), (4500.0, 326.0), (5000.0, 350.0)]
  denser = (more + entered.candidates[0].material.magnetization).sorted_by(point => point.0)
  samples.set_magnetization(edit entered.candidates[0], denser)
  expect report_on(entered).lines()[3]
    == "   1  E35 powder  1.1734     44  1.00 mm  none  142.4  91.83"
}

test "more points aren't suggested for a core that only the last stretch's own slope would pass" {
  expect reason_for(cut_short(samples.job_with(["ETD34"]), 4))
    == "It gives at most 195.8 µH at 5 A, and 220 µH is needed. "
      + "That's with 49 turns and a gap of 2.5 mm. "
      + "More than 49 turns would take it to the magnetization curve's last stretch, or past it. "
      + curve_note
}

test "a short curve isn't blamed, and more points aren't suggested, if neither would help" {
  var entered = samples.job_with(["E16"])
  entered.candidates[0].core.gap.max_mm = 0.5
  expect reason_for(cut_short(entered, 4))
    == "It gives at most 9.766 µH at 5 A, and 220 µH is needed. "
      + "That's with 12 turns and a gap of 0.5 mm. "
      + "More than 12 turns would take it to the magnetization curve's last stretch, or past it."
}

test "one turn that reaches the last stretch is the whole reason" {
  var entered = samples.job_with(["ETD34"])
  entered.candidates[0].core.gap = Gaps { min_mm: 0, max_mm: 0 }
  expect reason_for(cut_short(entered, 4))
    == "Even one turn at 5 A takes it to the magnetization curve's last stretch, or past it."
}

test "the line about more points comes last" {
  var entered = samples.job_with(["ETD34"])
  entered.requirement.inductance_uh = 197.0
  expect reason_for(cut_short(entered, 4)).ends_with("{curve_note} {points_hint}")
}

test "more points aren't suggested for a core that's rejected for its loss curves" {
  var entered = samples.job_with(["ETD34"])
  entered.candidates[0].core.gap.max_mm = 1.25
  samples.set_loss_points(edit entered.candidates[0], [(37.5, 5.0), (38.0, 6.0)])
  hopeful = Problem {
    need: entered.requirement,
    wires: entered.wires,
    candidate: entered.candidates[0],
    slope: :own,
  }

  expect search.judge(hopeful) is not :rejected(_)
  expect reason_for(entered).ends_with("that's ±36.14 mT at 100 kHz.")
}

const cheaper_note =
  "  Note          A cheaper design couldn't be judged, as the loss curves don't cover its ripple."

test "a sheet that has extra turns just to reach the loss curves says so" {
  var entered = samples.job_with(["ETD34"])
  entered.requirement = Requirement {
    ..entered.requirement,
    inductance_uh: 100.0,
    peak_a: 1.0,
    ripple_a: 0.2,
  }

  expect not report_on(entered).contains("Note")

  curves = entered.candidates[0].material.loss.map(curve => Curve {
    ..curve,
    points: copy curve.points[1..],
  })

  samples.set_loss(edit entered.candidates[0], curves)
  text = report_on(entered)
  expect text.lines()[3] == "   1  ETD34  1.6539     27  0.63 mm  0.1 mm  343.6  41.18"
  expect text.ends_with("1.6539 = core 1.4500 + gap 0.1500 + wire 0.0539\n{cheaper_note}\n")
}

test "a sheet with one layer and no gap mentions neither tape nor a gap" {
  var entered = samples.job_with(["ETD34"])
  entered.requirement = Requirement { ..entered.requirement, peak_a: 0.1, ripple_a: 0.0 }
  entered.candidates[0].core.gap = Gaps { min_mm: 0, max_mm: 0 }
  samples.set_magnetization(edit entered.candidates[0], [(0.0, 0.0), (25.0, 110.0), (50.0, 220.0)])
  lines = lines_of(entered)
  expect lines.has("Layers 1 of 7 turns") and lines.has("Air gap none")
  expect lines.has(
    "Headroom keeps 220 µH up to 0.2807 A, where the magnetization curve's last stretch begins"
  )
}

test "the headroom doesn't include smaller currents that have too little inductance" {
  // B was read to the nearest mT, so the saturated end of this curve is a staircase. By hand, 48
  // turns have 113.9 µH on the first of its two steps, from 1.965 A to 2.006 A, and are credited
  // with none on either side.
  var entered = samples.job_with(["ETD34"])
  entered.requirement = Requirement {
    ..entered.requirement,
    inductance_uh: 110.0,
    peak_a: 2.0,
    ripple_a: 0.0,
  }

  entered.candidates[0].core.gap = Gaps { min_mm: 0, max_mm: 0 }
  samples.set_magnetization(edit entered.candidates[0], [
    (0.0, 0.0),
    (100.0, 388.0),
    (1200.0, 388.0),
    (1225.0, 389.0),
    (1250.0, 390.0),
    (1400.0, 390.0),
  ])
  lines = lines_of(entered)
  expect lines.has("Turns 48") and lines.has("Inductance 113.9 µH at 2 A")
  expect lines.first_where(line => line.starts_with("Headroom"))
    == "Headroom keeps 110 µH only from 1.965 A up to 2.006 A"
}

test "on steel's curve, the headroom starts by a stretch's own slope and ends by the next one's" {
  var entered = samples.job_with(["E35 powder"])
  entered.requirement = Requirement {
    ..entered.requirement,
    inductance_uh: 1000.0,
    peak_a: 1.0,
    ripple_a: 0.0,
  }

  samples.set_magnetization(edit entered.candidates[0], [
    (0.0, 0.0),
    (40.0, 40.0),
    (80.0, 200.0),
    (140.0, 700.0),
    (200.0, 1300.0),
    (400.0, 1500.0),
    (2000.0, 1700.0),
  ])
  lines = lines_of(entered)
  expect lines[3] == "1 E35 powder 0.9218 10 0.63 mm none 1021 40.53"
  expect lines.has("Headroom keeps 1000 µH only from 0.592 A up to 1.036 A")
  expect lines.has("Flux density 659.5 mT at the peak, with a ripple of ±0 mT")
}

// The ETD34 with a steady current and no gap, in a window that 10 turns of its thinnest wire fill.
// By hand, those give 543.56234 µH. At 100 °C they make 0.339355 mW.
fn full_window_job() -> Job {
  var entered = samples.job_with(["ETD34"])
  entered.requirement = Requirement {
    ..entered.requirement,
    inductance_uh: 543.56,
    peak_a: 0.1,
    ripple_a: 0.0,
  }

  samples.set_magnetization(edit entered.candidates[0], [(0.0, 0.0), (25.0, 110.0), (50.0, 220.0)])
  edit core = entered.candidates[0].core
  core.gap = Gaps { min_mm: 0, max_mm: 0 }
  (core.window.length_mm, core.window.depth_mm) = (3.52, 1.458)
  entered
}

test "a sheet that only just passes has the digits to show it" {
  var entered = full_window_job()
  entered.requirement.max_temperature_c = 40.0049
  lines = lines_of(entered)
  expect lines[3] == "1 ETD34 1.4711 10 0.63 mm none 543.562 40.0047"
  expect lines.has("Layers 2 of 5 turns, with 0.05 mm of tape between layers")
  expect lines.has("Depth 1.458 mm of the window's 1.458 mm")
  expect lines.has("Inductance 543.562 µH at 0.1 A")
  expect lines.has("Temperature 40.0047 °C, under the limit of 40.0049 °C")
}

test "a core that only just fails has the digits to show it" {
  var entered = full_window_job()
  entered.requirement.cooling_w_per_m2_k = 0.00115426
  expect reason_for(entered).starts_with(
    "It overheats. At 100 °C its coolest design makes 0.000339355 W, and it can shed 0.000339352 W."
  )

  entered.requirement.inductance_uh = 543.57
  expect reason_for(entered)
    .starts_with("It gives at most 543.56 µH at 0.1 A, and 543.57 µH is needed.")
}

// The example with one of its ferrite cores, whose gap is within 0.05 mm and permeability 25%.
fn loose_job(name: Str) -> Job {
  var entered = samples.job_with([name])
  samples.set_tolerances(edit entered.candidates[0], 0.05, 25.0)
  entered
}

test "a reason gives the inductance and the turns that hold across the tolerances" {
  expect reason_for(loose_job("E25"))
    == "It gives at most 190.7 µH at 5 A, and 220 µH is needed. "
      + "That's with 72 turns and a gap of 2.5 mm. "
      + "More than 83 turns would take it to the magnetization curve's last stretch, or past it."
}

test "a sheet has the high part's peak, and the largest ripple with its loss" {
  lines = lines_of(loose_job("ETD34"))
  expect lines[3] == "1 ETD34 1.6976 47 0.63 mm 1.7 mm 222.2 92.94"
  expect lines.has("Flux density 270.4 mT at the peak, with a ripple of ±32.21 mT")
  expect lines.has("Losses 3.091 W in the copper, 0.02141 W in the core")
}

// Returns the sheet's rows between its gap and its inductance.
fn rows_after_gap(entered: Job) -> List<Text> {
  lines = lines_of(entered)
  gap = lines.find_where(line => line.starts_with("Air gap")) else panic("the core should pass")
  end = lines.find_where(line => line.starts_with("Inductance")) else panic("a sheet has one")
  copy lines[gap + 1..end]
}

test "a sheet with tolerances has three rows to order and inspect by" {
  var entered = loose_job("ETD29")
  entered.requirement.inductance_uh = 100.0
  edit gaps = entered.candidates[0].core.gap
  (gaps.max_mm, gaps.step_mm) = (1.5, 0.1)
  expect lines_of(entered)[3] == "1 ETD29 1.3038 30 0.63 mm 1 mm 105.3 75.75"
  expect rows_after_gap(entered) == [
    "Tolerances gap 0.95 to 1.05 mm, permeability ±25%",
    "Unbiased 118.6 µH, from 113.3 to 124.1",
    "AL 131.8 nH, from 125.9 to 137.9",
  ]
}

// A choke for a small current, in a core whose gap is within 0.05 mm.
fn choke_job(name: Str, min_mm: Spacing, max_mm: Spacing) -> Job {
  var entered = loose_job(name)
  entered.requirement = Requirement {
    ..entered.requirement,
    inductance_uh: 400.0,
    peak_a: 0.1,
    ripple_a: 0.02,
  }

  (entered.candidates[0].core.gap.min_mm, entered.candidates[0].core.gap.max_mm) = (min_mm, max_mm)
  samples.set_tolerances(edit entered.candidates[0], 0.05, 0.0)
  entered
}

test "a gap that's smaller than its tolerance may close" {
  entered = choke_job("ETD34", 0.03, 0.03)
  expect lines_of(entered)[3] == "1 ETD34 1.6379 19 0.63 mm 0.03 mm 436.9 40.09"
  expect lines_of(entered).has("Headroom keeps 400 µH up to 0.1034 A")
  expect rows_after_gap(entered) == [
    "Tolerances gap 0 to 0.08 mm",
    "Unbiased 850.3 µH, from 446.8 to 1962",
    "AL 2356 nH, from 1238 to 5436",
  ]
}

test "a sheet with no gap never names the gap's tolerance" {
  var entered = choke_job("ETD29", 0, 0.5)
  expect lines_of(entered)[3] == "1 ETD29 1.1178 10 0.63 mm none 431.8 40.05"
  expect rows_after_gap(entered) == []

  samples.set_tolerances(edit entered.candidates[0], 0.05, 12.345)
  expect rows_after_gap(entered)[0] == "Tolerances permeability ±12.345%"
}

test "a sheet names only the permeability, if its gap is exact" {
  var entered = loose_job("ETD34")
  samples.set_tolerances(edit entered.candidates[0], 0, 25.0)
  expect rows_after_gap(entered)[0] == "Tolerances permeability ±25%"
}

test "a powder core's whole inductance follows its permeability" {
  var entered = samples.job_with(["E35 powder"])
  entered.requirement = Requirement {
    ..entered.requirement,
    inductance_uh: 120.0,
    ripple_a: 0.8,
    frequency_khz: 50.0,
  }

  samples.set_tolerances(edit entered.candidates[0], 0, 8.0)
  samples.set_magnetization(edit entered.candidates[0], [
    (0.0, 0.0),
    (500.0, 50.0),
    (1000.0, 95.0),
    (2000.0, 171.0),
    (3000.0, 235.0),
    (4000.0, 288.0),
    (5000.0, 333.0),
    (6500.0, 390.0),
    (8000.0, 436.0),
    (12000.0, 527.0),
  ])
  lines = lines_of(entered)
  expect lines[3] == "1 E35 powder 1.0842 49 0.80 mm none 121.8 96.68"
  expect lines.has("Headroom keeps 120 µH up to 5.593 A")
  expect lines.has("Flux density 265.5 mT at the peak, with a ripple of ±15.34 mT")
  expect rows_after_gap(entered) == [
    "Tolerances permeability ±8%",
    "Unbiased 294.3 µH, from 270.7 to 317.8",
    "AL 122.6 nH, from 112.8 to 132.4",
  ]
}

// The ETD29 with one gap and one wire, and a loss curve that ends at 50 mT.
fn large_ripple_job() -> Job {
  var entered = loose_job("ETD29")
  entered.requirement = Requirement {
    ..entered.requirement,
    inductance_uh: 100.0,
    peak_a: 2.0,
    ripple_a: 1.45,
  }

  entered.wires = [samples.wire("0.80 mm")]
  (entered.candidates[0].core.gap.min_mm, entered.candidates[0].core.gap.max_mm) = (0.5, 0.5)
  samples.set_loss_points(edit entered.candidates[0], [(0.0, 0.0), (25.0, 1.4), (50.0, 9.2)])
  entered
}

const tolerance_hint = "It would pass without its tolerances."

test "the line about tolerances comes after the one about more points" {
  var entered = loose_job("ETD29")
  entered.requirement = Requirement {
    ..entered.requirement,
    inductance_uh: 230.0,
    max_temperature_c: 80.0,
  }

  expect reason_for(entered)
    == "It overheats. At 80 °C its coolest design makes 1.948 W, and it can shed 1.824 W. "
      + "That's with 59 turns and a gap of 2.05 mm, in the wire 1.00 mm. "
      + "The copper makes 1.927 W of it, and the core 0.02066 W. {points_hint} {tolerance_hint}"
}

test "a tolerance can be all that takes one turn to the last stretch" {
  // One turn of 30 A is 382 A/m, and the high part's last stretch begins at 500 / 1.5.
  var entered = choke_job("ETD34", 0, 0)
  entered.requirement = Requirement {
    ..entered.requirement,
    inductance_uh: 0.01,
    peak_a: 30.0,
    ripple_a: 0.0,
  }

  samples.set_tolerances(edit entered.candidates[0], 0, 50.0)
  expect reason_for(entered)
    == "Even one turn at 30 A takes it to the magnetization curve's last stretch, or past it. "
      + tolerance_hint
}

test "a design isn't judged if only its high part's ripple is off the loss curves" {
  expect reason_for(large_ripple_job())
    == "The material's loss curves don't cover the ripple of any design with enough inductance. "
      + "With 23 turns and a gap of 0.5 mm, that's ±54.78 mT at 100 kHz. {curve_note} "
      + tolerance_hint
}

test "on steel's curve, a sheet's headroom starts by the low part and ends by the high one" {
  var entered = samples.job_with(["ETD34"])
  entered.requirement = Requirement {
    ..entered.requirement,
    inductance_uh: 3000.0,
    peak_a: 1.0,
    ripple_a: 0.0,
  }

  entered.candidates[0].core.gap = Gaps { min_mm: 0.05, max_mm: 0.3, step_mm: 0.05, price: 0.15 }
  samples.set_tolerances(edit entered.candidates[0], 0.02, 12.5)
  samples.set_magnetization(edit entered.candidates[0], [
    (0.0, 0.0),
    (40.0, 40.0),
    (80.0, 240.0),
    (120.0, 560.0),
    (180.0, 900.0),
    (300.0, 1180.0),
    (600.0, 1380.0),
    (2000.0, 1550.0),
  ])
  lines = lines_of(entered)
  expect lines[3] == "1 ETD34 1.7340 63 0.63 mm 0.1 mm 3019 43.05"
  expect rows_after_gap(entered) == [
    "Tolerances gap 0.08 to 0.12 mm, permeability ±12.5%",
    "Unbiased 2509 µH, from 2153 to 2954",
    "AL 632.2 nH, from 542.6 to 744.3",
  ]
  expect lines.has("Headroom keeps 3000 µH only from 0.1136 A up to 1.065 A")
  expect lines.has("Flux density 843.8 mT at the peak, with a ripple of ±0 mT")
}

// The example with only the ETD29, and these gaps in stock.
fn stocked_job(take stock_mm: List<Spacing>) -> Job {
  var entered = samples.job_with(["ETD29"])
  entered.candidates[0].core.gap.stock_mm = stock_mm
  entered
}

test "stock may be in any order and repeat, and its saving counts toward the rank" {
  var entered = samples.job_with(["ETD29", "ETD34"])
  edit etd34 = samples.core_in(edit entered, "ETD34").core
  etd34.price = 1.2
  etd34.gap.stock_mm = [2, 1.5, 2.5, 1.5]
  lines = lines_of(entered)
  expect lines[3] == "1 ETD34 1.2910 44 0.63 mm 1.5 mm 221.6 88.76"
  expect lines[4] == "2 ETD29 1.4157 53 0.80 mm 1.7 mm 222.9 89.14"
  expect lines.filter(line => line.starts_with("Air gap") or line.starts_with("Cost")) == [
    "Air gap 1.5 mm, from stock",
    "Cost 1.2910 = core 1.2000 + gap 0.0000 + wire 0.0910",
    "Air gap 1.7 mm",
    "Cost 1.4157 = core 1.1000 + gap 0.1500 + wire 0.1657",
  ]
}

test "if no stocked gap works, a core gets the same sheet or reason" {
  var entered = samples.buck()
  samples.core_in(edit entered, "ETD29").core.gap.stock_mm = [0.1, 0.5, 1]
  samples.core_in(edit entered, "E25").core.gap.stock_mm = [1, 2.5]
  expect report_on(entered) == report_on(samples.buck())
}

test "a stocked gap has the core's tolerance" {
  var entered = stocked_job([1.7, 2.5])
  expect lines_of(entered).has("Air gap 1.7 mm, from stock")

  samples.set_tolerances(edit entered.candidates[0], 0.05, 25.0)
  lines = lines_of(entered)
  expect lines[3] == "1 ETD29 1.2874 59 0.80 mm 2.5 mm 221.1 96.55"
  expect lines.has("Air gap 2.5 mm, from stock")
  expect rows_after_gap(entered) == [
    "Tolerances gap 2.45 to 2.55 mm, permeability ±25%",
    "Unbiased 234.2 µH, from 229.8 to 238.3",
    "AL 67.28 nH, from 66.03 to 68.44",
  ]
}

test "where grinding is free, a stocked gap wins over one with less loss, and the sheet says so" {
  var entered = stocked_job([])
  entered.requirement.inductance_uh = 120.0
  entered.candidates[0].core.gap = Gaps { min_mm: 0.1, max_mm: 2.5 }
  expect lines_of(entered)[3] == "1 ETD29 1.1558 31 0.63 mm 0.99 mm 120.4 77.22"

  entered.candidates[0].core.gap.stock_mm = [0.97]
  expect lines_of(entered)[3] == "1 ETD29 1.1558 31 0.63 mm 0.97 mm 122.2 77.24"
  expect lines_of(entered).has("Air gap 0.97 mm, from stock")
}

test "a stocked gap isn't used if its extra wire costs more than grinding" {
  // The stocked 2 mm takes wire for 0.1765, and 1.7 mm takes it for 0.1657.
  var entered = stocked_job([2])
  entered.candidates[0].core.gap.price = 0.0108
  expect lines_of(entered)[3] == "1 ETD29 1.2765 56 0.80 mm 2 mm 223.9 92.81"

  entered.candidates[0].core.gap.price = 0.0107
  expect lines_of(entered)[3] == "1 ETD29 1.2764 53 0.80 mm 1.7 mm 222.9 89.14"
  expect lines_of(entered).has("Air gap 1.7 mm")
}

test "a core that's cheapest with no gap isn't given a stocked one" {
  var entered = choke_job("ETD29", 0, 0.5)
  entered.candidates[0].core.gap.stock_mm = [0.5]
  expect report_on(entered) == report_on(choke_job("ETD29", 0, 0.5))
}

test "a design that couldn't be judged is noted, if being in stock would make it cheaper" {
  // The stocked gap's ripple is at most ±35 mT, and the sheet's is ±36.23 mT.
  var entered = stocked_job([])
  entered.candidates[0].core.gap = Gaps { min_mm: 1.7, max_mm: 2.5, step_mm: 0.8, price: 0.15 }
  entered.wires = [samples.wire("0.80 mm")]
  samples.set_loss_points(edit entered.candidates[0], [(36.0, 3.0), (37.0, 4.0)])
  plain = report_on(entered)
  entered.candidates[0].core.gap.stock_mm = [2.5]
  expect report_on(entered) == "{plain}{cheaper_note}\n"
}

// The example's powder core, with round dimensions and a steady current.
fn round_job(
  inductance_uh: Positive,
  peak_a: Positive,
  area_mm2: Positive,
  path_mm: Length,
) -> Job {
  var entered = samples.job_with(["E35 powder"])
  entered.requirement = Requirement { ..entered.requirement, inductance_uh, peak_a, ripple_a: 0.0 }
  edit core = entered.candidates[0].core
  (core.area_mm2, core.path_mm) = (area_mm2, path_mm)
  entered
}

fn with_ripple(take entered: Job, ripple_a: Amount, frequency_khz: Positive) -> Job {
  Job { ..entered, requirement: Requirement { ..entered.requirement, ripple_a, frequency_khz } }
}

fn with_room_for_40_turns(take entered: Job) -> Job {
  var changed = entered
  edit window = changed.candidates[0].core.window
  (window.length_mm, window.depth_mm) = (14.5, 1.5)
  changed
}

test "turns that give exactly the inductance pass" {
  lines = lines_of(with_room_for_40_turns(round_job(100.0, 2.5, 100.0, 100)))
  expect lines[3] == "1 E35 powder 0.9911 40 0.63 mm none 100 54.72"
  expect lines.has("Inductance 100 µH at 2.5 A") and lines.has("Headroom keeps 100 µH up to 5 A")
}

test "a peak that's exactly on a point belongs to the next stretch" {
  // With 14 turns, the peak is at 800 A/m.
  lines = lines_of(round_job(33.0, 4.0, 150.0, 70))
  expect lines[3] == "1 E35 powder 0.9348 16 0.63 mm none 34.29 54.35"
  expect lines.has("Headroom keeps 33 µH up to 8.75 A")
}

test "a ripple that's exactly where the loss curve begins is on it" {
  lines = lines_of(with_ripple(round_job(145.0, 4.0, 160.0, 110), 0.33, 10.0))
  expect lines[3] == "1 E35 powder 0.9903 40 0.63 mm none 145.5 77.31"
  expect lines.has("Flux density 129.5 mT at the peak, with a ripple of ±5 mT")
  expect lines.has("Losses 1.999 W in the copper, 0.01584 W in the core")
  expect lines.last() == "Cost 0.9903 = core 0.9000 + gap 0.0000 + wire 0.0903"
}

test "exactly the inductance is printed as just that" {
  lines = lines_of(round_job(85.0, 3.0, 170.0, 150))
  expect lines[3] == "1 E35 powder 0.9664 30 0.63 mm none 85 55.49"
  expect lines.has("Inductance 85 µH at 3 A") and lines.has("Headroom keeps 85 µH up to 4 A")
}

test "a ripple that's just past the loss curves has the digits to show it" {
  expect reason_for(with_ripple(round_job(490.0, 3.0, 90.7, 74), 2.2, 50.0))
    .ends_with("With 97 turns and no gap, that's ±100.03 mT at 50 kHz.")
}

test "so has one that's just short of either of its two loss curves" {
  var entered = with_ripple(with_room_for_40_turns(round_job(98.0, 2.5, 100.0, 100)), 0.29999, 50.0)
  var curves = copy entered.candidates[0].material.loss
  longer = each(0, 1)
  curves[longer].points.insert(0, (0.0, 0.0))
  samples.set_loss(edit entered.candidates[0], curves)
  expect reason_for(entered).ends_with("With 40 turns and no gap, that's ±4.9998 mT at 50 kHz.")
}

fn saturation_note(unbiased: Str) -> Text {
  "  Note          It keeps under a tenth of its unbiased {unbiased} µH, so the core may be saturated."
}

test "a saturated core keeps its rank, and its sheet warns of it" {
  var entered = samples.job_with(["ETD34", "ETD29"])
  entered.requirement = Requirement {
    ..entered.requirement,
    inductance_uh: 4700.0,
    peak_a: 0.2,
    ripple_a: 0.04,
  }

  entered.wires = [Wire { name: "AWG34", copper_mm: 0.1601, outer_mm: 0.1762, price_per_m: 0.0048 }]
  curve = entered.candidates[0].material.magnetization + [(10_000.0, 401.0), (100_000.0, 514.0)]
  for edit candidate in entered.candidates {
    (candidate.core.gap.min_mm, candidate.core.gap.price) = (0, 1)
    samples.set_magnetization(edit candidate, curve)
  }

  expect lines_of(entered)[3..5]
    == ["1 ETD34 1.8895 1745 AWG34 none 4702 96.97", "2 ETD29 2.1136 75 AWG34 0.05 mm 4824 42.03"]
  text = report_on(entered)
  expect text.contains("wire 0.4395\n{saturation_note("16551609")}\n\n") and text.count("Note") == 1
}

// The material has 100 µH/m after its first stretch, which ends at 100 A/m and this flux density.
fn kneed_job(knee_mt: Amount) -> Job {
  var entered = with_ripple(round_job(95.0, 2.0, 100.0, 100), 0.48, 10.0)
  samples.set_magnetization(edit entered.candidates[0], [
    (0.0, 0.0),
    (100.0, knee_mt),
    (2100.0, knee_mt + 200.0),
    (4100.0, knee_mt + 400.0),
  ])
  entered
}

test "a sheet that keeps exactly a tenth has no warning" {
  expect report_on(kneed_job(100.0)).ends_with("wire 0.0688\n")
  expect report_on(kneed_job(101.0)).ends_with("wire 0.0688\n{saturation_note("970.6")}\n")
}

test "the warning goes by the nominal part, and comes before the other note" {
  var entered = kneed_job(90.0)
  samples.set_tolerances(edit entered.candidates[0], 0, 15.0)
  samples.set_loss(edit entered.candidates[0], [
    Curve { frequency_khz: 10.0, points: [(8.0, 2.3), (20.0, 15.0), (100.0, 390.0)] },
  ])
  lines = lines_of(entered)
  expect lines.has("Unbiased 1440 µH, from 1224 to 1656") and lines.has("Inductance 136 µH at 2 A")
  expect report_on(entered).ends_with("wire 0.0903\n{saturation_note("1440")}\n{cheaper_note}\n")
}

table Extreme | value: Positive {
  least       | 1e-9
  one         | 1.0
  most        | 1e9
}

test "numbers at the ends of their ranges still give a report" (
  sizes: [Extreme; 9],
  is_gapped: Bool,
  has_ripple: Bool,
  is_loose: Bool,
) {
  var entered = samples.job_with(["ETD34"])
  entered.requirement = Requirement {
    ..entered.requirement,
    inductance_uh: sizes[0].value,
    peak_a: sizes[1].value,
    ripple_a: if has_ripple { sizes[1].value } else { 0.0 },
    frequency_khz: sizes[2].value,
    cooling_w_per_m2_k: sizes[3].value,
  }

  edit candidate = entered.candidates[0]
  candidate.core.area_mm2 = sizes[4].value
  candidate.core.surface_mm2 = sizes[5].value
  candidate.core.gap = if is_gapped {
    Gaps { min_mm: 20, max_mm: 20 }
  } else {
    Gaps { min_mm: 0, max_mm: 0 }
  }

  if is_loose {
    samples.set_tolerances(edit candidate, each(0.000001, 0.899999), each(0.0, 1e-300, 90.0))
  }

  // The third point is on the same line, on whichever side the ranges leave room for it. If they
  // leave none, one stretch is flat.
  (field, flux) = (sizes[6].value, sizes[7].value)
  samples.set_magnetization(
    edit candidate,
    if sizes[6] is :most {
      [(0.0, 0.0), (field / 2.0, max(flux / 2.0, 1e-9)), (field, flux)]
    } else {
      [(0.0, 0.0), (field, flux), (field * 2.0, min(flux * 2.0, 1e9))]
    },
  )
  samples.set_loss(edit candidate, [
    Curve { frequency_khz: 1e-9, points: [(0.0, 0.0), (1e-9, 1e-9), (1e9, sizes[8].value)] },
    Curve { frequency_khz: 1e9, points: [(0.0, 0.0), (1e9, 1e9)] },
  ])

  text = report_on(entered)
  expect text.contains("Winding sheet 1: ETD34") != text.contains("Rejected: ETD34")
}
