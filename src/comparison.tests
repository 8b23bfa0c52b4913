// Compares the search and its report with the slow model, mostly on drawn jobs.
import ./circuit
import ./drawn_jobs { Kind, draw }
import ./hints
import ./job { Candidate, Gaps, Job, Requirement, Wire }
import ./model { Outcome, nearest_curves, parts_with, real_part, stretch_henries, try_everything }
import ./problem { Problem, Sheet }
import ./ranking
import ./report
import ./samples
import ./search
import ./verdict { Reason, Verdict }

// What the drawn jobs have to reach, for the comparison to mean something.
type Case =
  | usable
  | tie_in_cost
  | tie_between_gaps
  | tie_between_wires
  | loss_from_origin
  | own_loss_curve
  | between_inner_curves
  | past_flat_stretch
  | short_below_peak
  | saturated
  | cheaper_below_loss_curves
  | cheaper_above_loss_curves
  | unjudged_at_same_cost
  | no_wire_fits
  | one_turn_leaves_curve
  | frequency_not_measured
  | window_too_small
  | curve_too_short
  | amplitude_not_measured
  | too_hot
  | too_hot_with_unjudged
  | inductance_with_few_points
  | heat_with_few_points
  | rejected_for_tolerances
  | dearer_for_tolerances
  | cheaper_from_stock
  | stock_wins_tie
  | stock_too_dear
  | no_stock_works

// Returns the least and the most current at which the printed sheet promises the inductance.
fn promised_amperes(text: Str) -> (F64, F64) {
  line = text.lines().first_where(each => each.contains("Headroom")) else panic("a sheet has one")
  match line.words().filter_map(word => word.to_float()) {
    [_, most] => (0.0, most)
    [_, least, most] => (least, most)
    else => panic("it gives the inductance, and then one or two currents")
  }
}

fn compare_sheet(
  sheet: Sheet,
  model: Outcome,
  need: Requirement,
  wires: [Wire],
  part: Candidate,
) -> List<Case> {
  // This is the order of ties in NOTES.md.
  ranked = model.working.sorted_by(
    each => (each.cost, not each.is_stocked, each.watts, each.turns, each.gap, each.wire)
  )
  best = ranked.first() else panic("the model says that no design works")
  found = sheet.design
  expect (found.coil.winding.turns, found.gap_mm) == (best.turns, best.gap)
  expect found.coil.wire == wires[best.wire] and sheet.bill.total() == best.cost
  expect sheet.bill.is_stocked == best.is_stocked
  expect best.watts.is_near(found.loss_w(need, need.max_temperature_c), 1e-6)
  expect best.celsius.is_near(found.temperature_c(need, part.core), 1e-4)

  var cases: List<Case> = [:usable]
  for other in ranked[1..] {
    if other.cost != best.cost { break }
    cases.push_unique(:tie_in_cost)
    if other.watts != best.watts { break }
    cases.push_unique(if other.gap == best.gap { :tie_between_wires } else { :tie_between_gaps })
  }

  // The part has the inductance at every current that its sheet promises, but for their rounding.
  (parts, turns) = (parts_with(part, best.gap), F64(best.turns))
  (least, most) = promised_amperes(report_on(need, wires, part))
  expect least * 0.9995 <= need.peak_a <= most * 1.0005
  for step in 1..40 {
    amperes = most * F64(step) / 40.0
    henries =
      parts.henries(turns, amperes) else panic("the sheet promises a current beyond the curve")
    if henries * 1e6 < need.inductance_uh {
      expect amperes < least * 1.0005
      cases.push_unique(:short_below_peak)
    }
  }

  // The headroom is no narrower than it has to be.
  expect (parts.henries(turns, most * 1.001) else 0.0) * 1e6 < need.inductance_uh
  if least > 0.0 {
    expect parts.henries(turns, least * 0.999) is some(below) and below * 1e6 < need.inductance_uh
  }

  expect parts.henries(turns, need.peak_a) is some(at_peak)
    and found.peak.inductance_uh.is_near(at_peak * 1e6, 1e-6)
  expect found.peak.flux_mt.is_near(parts.high.magnetized(turns, need.peak_a).0 * 1e3, 1e-6)

  expect parts.amplitudes_mt(need, turns).max() is some(largest_mt)
    and found.ripples.largest_mt().is_near(largest_mt, 1e-6)

  // Parts all across the tolerances have the sheet's inductance.
  for wider in -3..=3 {
    for softer in -3..=3 {
      real = real_part(part, best.gap, F64(wider) / 3.0, F64(softer) / 3.0)
      (_, stretch) = real.magnetized(turns, need.peak_a)
      expect real.henries(turns, stretch) * 1e6 >= found.peak.inductance_uh * (1.0 - 1e-9)
    }
  }

  curve = part.material.magnetization
  for i in 0..found.peak.stretch {
    if curve[i].1 == curve[i + 1].1 { cases.push_unique(:past_flat_stretch) }
  }

  if need.ripple_a > 0.0 and nearest_curves(need, part) is some([below, above]) {
    if below.points[0].0 == 0.0 and found.ripples.largest_mt() < below.points[1].0 {
      cases.push(:loss_from_origin)
    }

    if below == above {
      cases.push(:own_loss_curve)
    } else if part.material.loss.first() != below and part.material.loss.last() != above {
      cases.push(:between_inner_curves)
    }
  }

  cases
}

fn compare_reason(reason: Reason, model: Outcome, need: Requirement, part: Candidate) -> Case {
  expect model.working.is_empty()
  expect (reason is :frequency_not_measured)
    == (need.ripple_a > 0.0 and nearest_curves(need, part) is none)
  (in_window, on_curve) = (model.most_turns_in_window, model.most_turns_on_curve)
  match reason {
    :frequency_not_measured => :frequency_not_measured
    :no_wire_fits => {
      expect in_window == 0
      :no_wire_fits
    }
    :one_turn_leaves_curve => {
      expect in_window > 0 and on_curve == 0
      :one_turn_leaves_curve
    }
    :too_little_inductance(strongest, limit) => {
      expect model.most_uh is some(most)
        and most < need.inductance_uh
        and most.is_near(strongest.peak.inductance_uh, 1e-6)
      expect limit == if on_curve < in_window { :curve(on_curve) } else { :window(in_window) }
      if limit is :curve(_) { :curve_too_short } else { :window_too_small }
    }
    :amplitude_not_measured(example) => {
      expect model.least_watts is none and model.unmeasured.has((example.turns, example.gap.mm))
      :amplitude_not_measured
    }
    :too_hot(coolest, has_unjudged) => {
      expect model.least_watts is some(least)
        and least.is_near(coolest.loss_w(need, need.max_temperature_c), 1e-6)
      expect has_unjudged == not model.unjudged.is_empty()
      if has_unjudged { :too_hot_with_unjudged } else { :too_hot }
    }
  }
}

fn report_on(need: Requirement, wires: [Wire], part: Candidate) -> Text {
  report.write(need, ranking.rank(Job { requirement: need, wires, candidates: [part] }))
}

// Checks whether a printed sheet owns up to a cheaper design that couldn't be judged.
fn compare_note(sheet: Sheet, model: Outcome, text: Str) -> List<Case> {
  cheaper = model.unjudged.filter(each => each.cost < sheet.bill.total())
  expect text.contains("A cheaper design couldn't be judged") == not cheaper.is_empty()

  var cases = List<Case>()
  for each in cheaper {
    is_below = each.amplitude_mt < sheet.design.ripples.largest_mt()
    cases.push_unique(
      if is_below { :cheaper_below_loss_curves } else { :cheaper_above_loss_curves }
    )
  }

  if cheaper.is_empty() and model.unjudged.any(each => each.cost == sheet.bill.total()) {
    cases.push(:unjudged_at_same_cost)
  }

  cases
}

// Checks whether a printed sheet warns of saturation, and the figure that it gives.
fn compare_warning(sheet: Sheet, need: Requirement, part: Candidate, text: Str) -> List<Case> {
  (parts, turns) = (parts_with(part, sheet.design.gap_mm), F64(sheet.design.coil.winding.turns))
  kept = parts.henries(turns, need.peak_a) else panic("the sheet's design works")
  unbiased = stretch_henries(parts.nominal.part, parts.nominal.gap, turns, 0)
  warning = text.lines().first_where(line => line.contains("may be saturated"))
  expect (warning is not none) == (unbiased > 10.0 * kept)

  line = warning else return []
  expect line.words().filter_map(word => word.to_float()) is [printed_uh]
    and printed_uh.is_near(unbiased * 1e6, printed_uh * 1e-3)
  [:saturated]
}

const tolerance_line = "  It would pass without its tolerances.\n"

// Checks that tolerances don't help a core, and whether its printed reason blames them.
fn compare_tolerances(
  verdict: Verdict,
  need: Requirement,
  wires: [Wire],
  part: Candidate,
) -> List<Case> {
  var plain = part
  samples.set_tolerances(edit plain, 0, 0.0)
  plain_cost = try_everything(need, wires, plain).working.map(each => each.cost).min()
  is_blamed = verdict is :rejected(_) and plain_cost is not none
  expect report_on(need, wires, part).ends_with(tolerance_line) == is_blamed
  :usable(sheet, _) = verdict else return if is_blamed { [:rejected_for_tolerances] } else { [] }
  expect plain_cost is some(least) and least <= sheet.bill.total()
  if plain_cost == sheet.bill.total() { [] } else { [:dearer_for_tolerances] }
}

// Checks that stock changes no reason, and changes a sheet only to a stocked gap at no more cost.
fn compare_stock(
  verdict: Verdict,
  model: Outcome,
  need: Requirement,
  wires: [Wire],
  part: Candidate,
) -> List<Case> {
  if part.core.gap.stock_mm.is_empty() { return [] }
  var unstocked = part
  unstocked.core.gap.stock_mm = []
  :usable(plain, _) = search.judge(Problem { need, wires, candidate: unstocked }) else {
    expect report_on(need, wires, part) == report_on(need, wires, unstocked)
    return []
  }

  :usable(sheet, _) = verdict else panic("the core passes without its stock")
  if not part.core.gap.stock_mm.has(sheet.design.gap_mm) {
    expect sheet == plain
    return if model.working.any(each => each.is_stocked) {
      [:stock_too_dear]
    } else {
      [:no_stock_works]
    }
  }

  expect sheet.bill.gap == 0 and sheet.bill.total() <= plain.bill.total()
  if sheet.bill.total() < plain.bill.total() { return [:cheaper_from_stock] }
  if sheet.design == plain.design { [] } else { [:stock_wins_tie] }
}

// Checks whether a rejected core's printed reason suggests more points.
fn compare_hint(case: Case, need: Requirement, wires: [Wire], part: Candidate) -> List<Case> {
  might_pass = case is :window_too_small | :curve_too_short | :too_hot | :too_hot_with_unjudged
    and not try_everything(need, wires, part, :own).working.is_empty()
  text = report_on(need, wires, part)
  expect text.trim_suffix(tolerance_line)
      .ends_with("It might pass with more points on the magnetization curve.\n")
    == might_pass
  if not might_pass { return [] }
  if case is :window_too_small | :curve_too_short {
    [:inductance_with_few_points]
  } else {
    [:heat_with_few_points]
  }
}

// Returns the cases that the job reached.
fn compare(need: Requirement, wires: [Wire], part: Candidate) -> List<Case> {
  model = try_everything(need, wires, part)
  expect hints.curve_ends_too_soon(Problem { need, wires, candidate: part })
    == model.curve_ends_too_soon
  verdict = search.judge(Problem { need, wires, candidate: part })
  cases = compare_tolerances(verdict, need, wires, part)
    + compare_stock(verdict, model, need, wires, part)
  cases + match verdict {
    :usable(sheet, _) => {
      text = report_on(need, wires, part)
      compare_sheet(sheet, model, need, wires, part)
        + compare_note(sheet, model, text)
        + compare_warning(sheet, need, part, text)
    }
    :rejected(reason) => {
      case = compare_reason(reason, model, need, part)
      compare_hint(case, need, wires, part) + [case]
    }
  }
}

fn compare_drawn(seed: u64, kind: Kind) -> List<Case> {
  (need, wires, part) = draw(seed, kind)
  compare(need, wires, part)
}

test "the search agrees with the model" (seed: u64) {
  set_time_limit(120s)
  for kind in Kind.all { _ = compare_drawn(seed, kind) }
}

// Compares that many jobs, and returns the cases that fewer than 20 of them reach.
fn rare_cases(jobs: Int, kind: Kind) -> List<Case> {
  var counts = Map<Case, Int>()
  for seed in 0..jobs {
    for case in compare_drawn(u64(seed), kind) { counts.increment(case) }
  }

  Case.all.filter(case => (counts.get(case) else 0) < 20)
}

const stock_cases: List<Case> = [
  :cheaper_from_stock,
  :stock_wins_tie,
  :stock_too_dear,
  :no_stock_works,
]

test "the drawn jobs reach every kind of verdict, tie and curve" {
  set_time_limit(120s)
  expect rare_cases(4000, :plain)
    == [Case.rejected_for_tolerances, :dearer_for_tolerances] + stock_cases
}

test "so do the drawn jobs with tolerances" {
  set_time_limit(120s)
  expect rare_cases(10_000, :loose) == stock_cases
}

test "so do the drawn jobs with stock" {
  set_time_limit(120s)
  expect rare_cases(10_000, :stocked) == []
}

test "with free wire, the search finds the least loss even far past the first design that works" {
  set_time_limit(120s)
  var count = 0
  for seed in 0..5000 {
    (need, wires, part) = draw(u64(seed), :free)
    :usable(sheet, _) = search.judge(Problem { need, wires, candidate: part }) else continue
    model = try_everything(need, wires, part)
    _ = compare_sheet(sheet, model, need, wires, part)
    if model.working[0].turns * 2 < sheet.design.coil.winding.turns { count += 1 }
  }

  expect count >= 100
}

// A random run once drew this job, and the model's warm-up overshot on it.
const near_limit: [u8] = embed "../test/near_limit.json"

test "a part whose loss falls as it warms can settle just under the limit" {
  entered = job.read(near_limit)
  expect compare(entered.requirement, entered.wires, entered.candidates[0]).has(:usable)
}

// Drawn jobs seldom reach this. The search only meets the cheaper design after it has found the
// best.
test "a cheaper design that couldn't be judged may have more turns than the sheet" {
  // With this gap, only 44 and 49 turns have the inductance, at ±36.14 and ±38.25 mT. The core's
  // loss rules out the cheapest wire for 44.
  example = samples.buck()
  var etd34 = samples.core("ETD34")
  etd34.core.gap = Gaps { min_mm: 1.25, max_mm: 1.25 }
  samples.set_loss_points(edit etd34, [(36.0, 150.0), (37.0, 160.0)])
  expect report_on(example.requirement, example.wires, etd34).contains("44  0.80 mm")
  expect compare(example.requirement, example.wires, etd34).has(:cheaper_above_loss_curves)
}

// Returns the part with a magnetization curve that goes on along its last stretch.
fn with_longer_curve(part: Candidate) -> Candidate {
  var longer = part
  curve = part.material.magnetization
  (low, high) = (curve[curve.size - 2], curve[curve.size - 1])
  far: circuit.Point = (high.0 + 1000.0 * (high.0 - low.0), high.1 + 1000.0 * (high.1 - low.1))
  samples.set_magnetization(edit longer, curve + [far])
  longer
}

test "if a core would pass with more of its magnetization curve, its reason says that it ends" {
  set_time_limit(120s)
  var count = 0
  for seed in 0..10_000 {
    (need, wires, part) = draw(u64(seed), :plain)
    if search.judge(Problem { need, wires, candidate: with_longer_curve(part) })
        is not :usable(_, _) {
      continue
    }

    ranked = ranking.rank(Job { requirement: need, wires, candidates: [part] })
    if ranked.rejected.is_empty() { continue }
    expect report.write(need, ranked).contains("magnetization curve")
    count += 1
  }

  expect count >= 50
}
