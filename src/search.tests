import ./job { Gaps, Requirement, Wire }
import ./samples

const need = samples.buck().requirement
const example_wires = samples.buck().wires

fn etd34() -> Candidate { samples.core("ETD34") }

fn verdict_for(changed: Requirement, wires: [Wire], candidate: Candidate) -> Verdict {
  judge(Problem { need: changed, wires, candidate })
}

fn sheet_for(changed: Requirement, wires: [Wire], candidate: Candidate) -> Sheet {
  :usable(sheet, _) = verdict_for(changed, wires, candidate) else panic("the core should pass")
  sheet
}

fn with_core(core: Core) -> Candidate { Candidate { ..etd34(), core } }

test "a core that works gets a sheet" {
  sheet = sheet_for(need, example_wires, etd34())
  expect sheet.design.peak.inductance_uh >= 220.0
  expect sheet.design.temperature_c(need, etd34().core) < 100.0
}

test "the required inductance is enough to within a part in a billion, and any less isn't" {
  first = sheet_for(need, example_wires, etd34()).design
  own_uh = first.peak.inductance_uh
  within = own_uh * each(1.0, 1.0 + 0.99e-9)
  expect sheet_for(Requirement { ..need, inductance_uh: within }, example_wires, etd34()).design
    == first
  above = own_uh * (1.0 + 1.01e-9)
  expect sheet_for(Requirement { ..need, inductance_uh: above }, example_wires, etd34()).design
    != first
}

test "a limit just under a design's temperature rules it out" {
  first = sheet_for(need, example_wires, etd34())
  celsius = first.design.temperature_c(need, etd34().core)
  expect sheet_for(
    Requirement { ..need, max_temperature_c: celsius + 1e-6 },
    example_wires,
    etd34(),
  ) == first
  cooler =
    sheet_for(Requirement { ..need, max_temperature_c: celsius - 1e-6 }, example_wires, etd34())
  expect cooler.design != first.design and cooler.bill.total() >= first.bill.total()
}

test "more turns with no gap win, if the gap costs more than the wire" {
  small = Requirement { ..need, peak_a: 0.2, ripple_a: 0.0 }
  gaps = Gaps { min_mm: 0, max_mm: 0.1, price: 5 }
  expect sheet_for(small, example_wires, with_core(Core {
    ..etd34().core,
    gap: gaps,
  })).design.gap_mm == 0
}

test "a steady current needs no loss curves" {
  var bare = etd34()
  samples.set_loss(edit bare, [])
  expect verdict_for(need, example_wires, bare) == :rejected(:frequency_not_measured)
  expect sheet_for(Requirement { ..need, ripple_a: 0.0 }, example_wires, bare).design.core_loss_w
    == 0.0
}

test "a window that's too small for any wire is a reason" {
  var shallow = etd34()
  shallow.core.window.depth_mm = 0.7
  expect verdict_for(need, example_wires, shallow) == :rejected(:no_wire_fits)
}

test "a current that's beyond the curve with one turn is a reason" {
  expect verdict_for(Requirement { ..need, peak_a: 1000.0 }, example_wires, etd34())
    == :rejected(:one_turn_leaves_curve)
}

test "too little inductance says what stopped the turns" {
  // The E16's window takes 3 layers of 14 turns.
  e16 = samples.core("E16")
  expect verdict_for(need, example_wires, e16) is :rejected(:too_little_inductance(_, :window(42)))

  // With no gap, 500 A/m over 78.6 mm is 7.9 turns of 5 A.
  ungapped = with_core(Core { ..etd34().core, gap: Gaps { min_mm: 0, max_mm: 0 } })
  expect verdict_for(need, example_wires, ungapped)
    is :rejected(:too_little_inductance(_, :curve(7)))
}

test "a ripple below or above the loss curve doesn't pass" {
  points: core_loss.Points = if each(true, false) {
    [(1.0, 0.1), (2.0, 0.2)]
  } else {
    [(200.0, 0.1), (300.0, 0.2)]
  }

  expect verdict_for(need, example_wires, samples.etd34_with_loss(points))
    is :rejected(:amplitude_not_measured(_))
}

test "too much heat says whether more data might have helped" {
  expect verdict_for(need, example_wires, samples.etd34_with_loss([(1.0, 1e4), (300.0, 1e5)]))
    is :rejected(:too_hot(_, false))
  expect verdict_for(need, example_wires, samples.etd34_with_loss([(30.0, 1e4), (300.0, 1e5)]))
    is :rejected(:too_hot(_, true))
}

test "of designs with the same cost and loss, fewer turns count for more than a smaller gap" {
  // All is free but the core, whose loss is the same for any ripple. The current is so small that
  // the copper's loss is lost in rounding beside it.
  var flat = samples.etd34_with_loss([(1e-9, 10.0), (1.0, 10.0)])
  flat.core.gap = Gaps { min_mm: 0, max_mm: 0.2, step_mm: 0.1 }
  wires = example_wires.map(wire => Wire { ..wire, price_per_m: 0 }).reversed()
  tiny = Requirement { ..need, peak_a: 1e-9, ripple_a: 1e-9 }

  // With no gap, the peak is on the flat stretch from 1 turn to 23. A gap keeps it below there.
  samples.set_magnetization(edit flat, [
    (0.0, 0.0),
    (5e-9, 5e-7),
    (1e-8, 1e-6),
    (3e-7, 1e-6),
    (25.0, 110.0),
    (50.0, 220.0),
  ])
  found = sheet_for(tiny, wires, flat).design
  expect (found.coil.winding.turns, found.gap_mm, found.coil.wire) == (14, 0.1, wires[0])

  flat.core.gap.max_mm = 0
  tied = sheet_for(tiny, wires, flat).design
  expect tied.coil.winding.turns == 24 and tied.loss_w(tiny, 100.0) == found.loss_w(tiny, 100.0)
}

const priceless: [u8] = embed "../test/priceless.json"

test "a wire that's too costly to count doesn't stop the search for a stocked gap" {
  // The first wire can't be counted from about 10,000 turns, and the stocked gap needs more.
  entered = job.read(priceless)
  small = Requirement { ..entered.requirement, inductance_uh: 1e7 }
  wires = entered.wires + [Wire { ..entered.wires[0], name: "cheap", price_per_m: 0.0001 }]
  var candidate = copy entered.candidates[0]
  candidate.core.gap = Gaps { min_mm: 0.1, max_mm: 10, step_mm: 9.9, price: 100 }
  expect sheet_for(small, wires, candidate).design.gap_mm == 0.1

  candidate.core.gap.stock_mm = [10]
  found = sheet_for(small, wires, candidate).design
  expect found.gap_mm == 10 and found.coil.winding.turns > 10_000

  // A job whose first design is that costly is refused, as it is without stock.
  expect verdict_for(entered.requirement, wires, candidate) fails cost.TooLarge {}
}

test "without stock, such a wire refuses the job just if the search has to try it" {
  // The wire can be counted up to 9,996 turns, and the search tries one more than it needs.
  entered = job.read(priceless)
  (wires, candidate) = (entered.wires, entered.candidates[0])
  fewer = Requirement { ..entered.requirement, inductance_uh: 9995.0 * 9995.0 }
  expect sheet_for(fewer, wires, candidate).design.coil.winding.turns == 9995

  more = Requirement { ..entered.requirement, inductance_uh: 9996.0 * 9996.0 }
  expect verdict_for(more, wires, candidate) fails cost.TooLarge {}
}
