// What gaps in stock do to a report.
import ./job { Gaps, Job }
import ./printed { cheaper_note, lines_of, report_on, rows_after_gap }
import ./samples
import ./units { Spacing }

// The example with only the ETD29, and these gaps in stock.
fn stocked_job(take stock_mm: List<Spacing>) -> Job {
  var entered = samples.job_with(["ETD29"])
  entered.candidates[0].core.gap.stock_mm = stock_mm
  entered
}

test "stock may be in any order and repeat, and its saving counts toward the rank" {
  var entered = samples.job_with(["ETD29", "ETD34"])
  edit etd34 = samples.core_in(edit entered, "ETD34").core
  etd34.price = 1.2
  etd34.gap.stock_mm = [2, 1.5, 2.5, 1.5]
  lines = lines_of(entered)
  expect lines[3] == "1 ETD34 1.2910 44 0.63 mm 1.5 mm 221.6 88.76"
  expect lines[4] == "2 ETD29 1.4157 53 0.80 mm 1.7 mm 222.9 89.14"
  expect lines.filter(line => line.starts_with("Air gap") or line.starts_with("Cost")) == [
    "Air gap 1.5 mm, from stock",
    "Cost 1.2910 = core 1.2000 + gap 0.0000 + wire 0.0910",
    "Air gap 1.7 mm",
    "Cost 1.4157 = core 1.1000 + gap 0.1500 + wire 0.1657",
  ]
}

test "if no stocked gap works, a core gets the same sheet or reason" {
  var entered = samples.buck()
  samples.core_in(edit entered, "ETD29").core.gap.stock_mm = [0.1, 0.5, 1]
  samples.core_in(edit entered, "E25").core.gap.stock_mm = [1, 2.5]
  expect report_on(entered) == report_on(samples.buck())
}

test "a stocked gap has the core's tolerance" {
  var entered = stocked_job([1.7, 2.5])
  expect lines_of(entered).has("Air gap 1.7 mm, from stock")

  samples.set_tolerances(edit entered.candidates[0], 0.05, 25.0)
  lines = lines_of(entered)
  expect lines[3] == "1 ETD29 1.2874 59 0.80 mm 2.5 mm 221.1 96.55"
  expect lines.has("Air gap 2.5 mm, from stock")
  expect rows_after_gap(entered) == [
    "Tolerances gap 2.45 to 2.55 mm, permeability ±25%",
    "Unbiased 234.2 µH, from 229.8 to 238.3",
    "AL 67.28 nH, from 66.03 to 68.44",
  ]
}

test "where grinding is free, a stocked gap wins over one with less loss, and the sheet says so" {
  var entered = stocked_job([])
  entered.requirement.inductance_uh = 120.0
  entered.candidates[0].core.gap = Gaps { min_mm: 0.1, max_mm: 2.5 }
  expect lines_of(entered)[3] == "1 ETD29 1.1558 31 0.63 mm 0.99 mm 120.4 77.22"

  entered.candidates[0].core.gap.stock_mm = [0.97]
  expect lines_of(entered)[3] == "1 ETD29 1.1558 31 0.63 mm 0.97 mm 122.2 77.24"
  expect lines_of(entered).has("Air gap 0.97 mm, from stock")
}

test "a stocked gap isn't used if its extra wire costs more than grinding" {
  // The stocked 2 mm takes wire for 0.1765, and 1.7 mm takes it for 0.1657.
  var entered = stocked_job([2])
  entered.candidates[0].core.gap.price = 0.0108
  expect lines_of(entered)[3] == "1 ETD29 1.2765 56 0.80 mm 2 mm 223.9 92.81"

  entered.candidates[0].core.gap.price = 0.0107
  expect lines_of(entered)[3] == "1 ETD29 1.2764 53 0.80 mm 1.7 mm 222.9 89.14"
  expect lines_of(entered).has("Air gap 1.7 mm")
}

test "a core that's cheapest with no gap isn't given a stocked one" {
  var entered = samples.choke_job("ETD29", 0, 0.5)
  entered.candidates[0].core.gap.stock_mm = [0.5]
  expect report_on(entered) == report_on(samples.choke_job("ETD29", 0, 0.5))
}

test "a design that couldn't be judged is noted, if being in stock would make it cheaper" {
  // The stocked gap's ripple is at most ±35 mT, and the sheet's is ±36.23 mT.
  var entered = stocked_job([])
  entered.candidates[0].core.gap = Gaps { min_mm: 1.7, max_mm: 2.5, step_mm: 0.8, price: 0.15 }
  entered.wires = [samples.wire("0.80 mm")]
  samples.set_loss_points(edit entered.candidates[0], [(36.0, 3.0), (37.0, 4.0)])
  plain = report_on(entered)
  entered.candidates[0].core.gap.stock_mm = [2.5]
  expect report_on(entered) == "{plain}{cheaper_note}\n"
}
