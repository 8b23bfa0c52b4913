// Compares reports with a model that has no rounding, on jobs that are drawn to be exactly on their
// limits or to just miss them. The cores have no gap, so every figure is a whole number of some
// small unit: pH for inductance, and nT for flux density.
import random { Rng }
import ./circuit
import ./job { Job, Requirement }
import ./ranking
import ./report
import ./samples
import ./units { Millimeters }

const max_turns = 24
const all_turns: List<Int> = List.filled_by(max_turns, i => i + 1)

// A stretch's width is in A/m, and its slope is in µH/m.
data Stretch { width: Int, slope: Int }

data Exact {
  stretches: List<Stretch>,
  percent: Int,
  path_mm: Int,
  shape: Int,   // the area over the path, in tenths of a millimeter
  peak: Int,    // the field that each turn makes, in A/m
  ripple: Int,  // in the same unit
  needed_ph: Int = 1,
  measured_nt: (Int, Int) = (1, 1_000_000_000_000),  // the ends of the loss curve
}

fn Exact.field_at(self, point: Int) -> Int { @stretches[..point].sum(each => each.width) }

// A part's permeability is given in percent of the nominal one's.
fn Exact.stretch(self, turns: Int, permeability: Int) -> Int {
  hundredths = turns * @peak * permeability
  (@stretches.size - 1).partition_point(at => @field_at(at + 1) * 100 <= hundredths)
}

fn Exact.flux_nt(self, field: Int, permeability: Int) -> Int {
  var flux = 0
  for at, each in @stretches {
    hundredths = (field.abs() * permeability - @field_at(at) * 100).clamp(0, each.width * 100)
    flux += hundredths * each.slope * 10
  }

  flux * field.sign()
}

fn Exact.ripples_nt(self, turns: Int) -> List<Int> {
  [100, 100 - @percent, 100 + @percent].map(
    part => (@flux_nt(turns * @peak, part) - @flux_nt(turns * (@peak - @ripple), part)) / 2
  )
}

fn Exact.uncovered_nt(self, turns: Int) -> Int? {
  @ripples_nt(turns).first_where(each => not (@measured_nt.0 <= each <= @measured_nt.1))
}

fn Exact.slope_ph(self, turns: Int, stretch: Int, permeability: Int) -> Int {
  turns * turns * @stretches[stretch].slope * @shape * permeability
}

fn Exact.credited_ph(self, turns: Int, stretch: Int) -> Int {
  min(@slope_ph(turns, stretch, 100 - @percent), @slope_ph(turns, stretch + 1, 100 - @percent))
}

fn Exact.inductance_ph(self, turns: Int) -> Int? {
  (first, last) = (@stretch(turns, 100 - @percent), @stretch(turns, 100 + @percent))
  if last == @stretches.size - 1 { return none }
  List.filled_by(last - first + 1, i => @credited_ph(turns, first + i)).min()
}

// Each number is one division, so it's the float that its decimal would be read as.
fn Exact.job(self) -> Job {
  example = samples.buck()
  var powder = samples.core("E35 powder")
  powder.core.area_mm2 = F64(@shape * @path_mm) / 10.0
  powder.core.path_mm = Millimeters.units(@path_mm * 1_000_000)
  powder.core.window.depth_mm = 1  // This leaves room for one layer, of `max_turns`.

  var curve = List<circuit.Point>()
  for point in 0..=@stretches.size {
    curve.push((F64(@field_at(point)), F64(@flux_nt(@field_at(point), 100)) / 1e6))
  }

  samples.set_magnetization(edit powder, curve)
  samples.set_tolerances(edit powder, 0, F64(@percent))
  samples.set_loss_points(edit powder, [
    (F64(@measured_nt.0) / 1e6, 1.0),
    (F64(@measured_nt.1) / 1e6, 2.0),
  ])
  requirement = Requirement {
    ..example.requirement,
    inductance_uh: F64(@needed_ph) / 1e6,
    peak_a: F64(@peak * @path_mm) / 1e3,
    ripple_a: F64(@ripple * @path_mm) / 1e3,
    cooling_w_per_m2_k: 1e6,
  }

  Job { requirement, wires: [samples.wire("0.63 mm")], candidates: [powder] }
}

fn pick(edit rng: Rng, choices: [Int]) -> Int { choices[rng.below(choices.size)] }

// The limits are the figures of some count of turns, or are one unit too strict for it. No figure
// has 400 million units, so that's always a miss of more than two parts in a billion.
fn draw(edit rng: Rng) -> Exact {
  peak = 5 * (1 + rng.below(12))
  var exact = Exact {
    stretches: List.filled_by(3 + rng.below(3), _ => Stretch {
      width: peak * (1 + rng.below(10)),
      slope: pick(edit rng, [3, 7, 11, 30, 70, 110]),
    }),
    percent: pick(edit rng, [0, 0, 10, 25]),
    path_mm: 30 + rng.below(120),
    shape: 1 + rng.below(30),
    peak,
    ripple: 1 + rng.below(2 * peak),
  }

  turns = 1 + rng.below(max_turns)
  last_ph = exact.slope_ph(turns, exact.stretches.size - 1, 100 - exact.percent)
  exact.needed_ph = (exact.inductance_ph(turns) else last_ph) + pick(edit rng, [0, 0, 1])
  if exact.inductance_ph(turns) is none { return exact }

  (ripples, miss) = (exact.ripples_nt(turns).sorted(), rng.below(2))
  match rng.below(3) {
    0 => exact.measured_nt.0 = ripples[0] + miss
    1 => exact.measured_nt.1 = ripples[2] - miss
    else => {}
  }

  exact
}

// Returns the numbers on the first line that has these words.
fn numbers_by(text: Str, words: Str) -> List<F64> {
  line = text.lines().first_where(each => each.contains(words)) else return []
  line.words().filter_map(word => word.trim_prefix("±").to_float())
}

// Checks that a figure is printed above, on or below its limit just as it really is.
fn expect_same_side(printed: (F64, F64), real: (Int, Int)) {
  expect (printed.0 < printed.1, printed.0 > printed.1) == (real.0 < real.1, real.0 > real.1)
}

// What the drawn jobs have to reach, for the comparison to mean something.
type Case =
  | exact_inductance
  | exactly_a_tenth
  | headroom_from_peak
  | ripple_on_first_point
  | ripple_on_last_point
  | ripple_just_short
  | ripple_just_past
  | inductance_just_short
  | exact_past_curve

fn Exact.compare_headroom(self, turns: Int, text: Str) -> List<Case> {
  (low, high) = (100 - @percent, 100 + @percent)
  var start = @stretch(turns, low), end = @stretch(turns, high)
  while start > 0 and @credited_ph(turns, start - 1) >= @needed_ph { start -= 1 }
  while end < @stretches.size - 1 and @credited_ph(turns, end) >= @needed_ph { end += 1 }

  (printed, peak_a) = (numbers_by(text, "Headroom"), numbers_by(text, "Inductance")[1])
  expect printed.size == if start > 0 { 3 } else { 2 }
  most_a = F64(@field_at(end) * @path_mm) / F64(turns * high * 10)
  expect printed.last() is some(most) and most > peak_a and most.is_near(most_a, most_a * 1e-3)
  if start == 0 { return [] }

  (least, peak) = (@field_at(start) * 100, turns * @peak * low)
  expect_same_side((printed[1], peak_a), (least, peak))
  if least == peak { [:headroom_from_peak] } else { [] }
}

fn Exact.compare_sheet(self, turns: Int, text: Str) -> List<Case> {
  expect numbers_by(text, "  Turns    ") == [F64(turns)]
  inductance_ph = @inductance_ph(turns) else panic("these turns pass")
  printed_uh = numbers_by(text, "Inductance")[0]
  expect_same_side((printed_uh, numbers_by(text, "Headroom")[0]), (inductance_ph, @needed_ph))
  expect numbers_by(text, "1  E35 powder")[4] == printed_uh

  unbiased_ph = @slope_ph(turns, 0, 100)
  expect text.contains("may be saturated") == (unbiased_ph > 10 * inductance_ph)

  var cases = @compare_headroom(turns, text)
  if unbiased_ph == 10 * inductance_ph { cases.push(:exactly_a_tenth) }
  if inductance_ph == @needed_ph { cases.push(:exact_inductance) }
  if @ripples_nt(turns).has(@measured_nt.0) { cases.push(:ripple_on_first_point) }
  if @ripples_nt(turns).has(@measured_nt.1) { cases.push(:ripple_on_last_point) }
  cases
}

// `first_enough` is the fewest turns that have the inductance.
fn Exact.compare_reason(self, first_enough: Int?, text: Str) -> List<Case> {
  expect text.contains("Rejected")
  expect text.contains("loss curves don't cover the ripple") == (first_enough is not none)

  var cases = List<Case>()
  most_ph = all_turns.filter_map(turns => @inductance_ph(turns)).max()
    else panic("one turn is on every drawn curve")
  if first_enough is some(turns) {
    ripple_nt = @uncovered_nt(turns) else panic("these turns don't pass")
    end_nt = ripple_nt.clamp(@measured_nt.0, @measured_nt.1)
    expect_same_side((numbers_by(text, "that's")[1], F64(end_nt) / 1e6), (ripple_nt, end_nt))
    if ripple_nt + 1 == end_nt { cases.push(:ripple_just_short) }
    if ripple_nt - 1 == end_nt { cases.push(:ripple_just_past) }
  } else {
    printed = numbers_by(text, "It gives at most")
    expect_same_side((printed[0], printed[2]), (most_ph, @needed_ph))
    if most_ph + 1 == @needed_ph { cases.push(:inductance_just_short) }
  }

  last_ph = @slope_ph(max_turns, @stretches.size - 1, 100 - @percent)
  ends_too_soon = @inductance_ph(max_turns) is none and last_ph >= @needed_ph
  expect text.contains("ends too soon") == ends_too_soon
  if ends_too_soon and last_ph == @needed_ph { cases.push(:exact_past_curve) }
  cases
}

// No drawn design overheats, so the sheet has the fewest turns that can be judged to pass.
fn Exact.compare(self) -> List<Case> {
  entered = @job()
  text = report.write(entered.requirement, ranking.rank(entered))
  enough =
    all_turns.filter(turns => @inductance_ph(turns) is some(found_ph) and found_ph >= @needed_ph)
  fewest = enough.first_where(turns => @uncovered_nt(turns) is none)
    else return @compare_reason(enough.first(), text)
  expect text.contains("A cheaper design couldn't be judged") == (enough[0] < fewest)
  @compare_sheet(fewest, text)
}

test "figures on or beside their limits are judged and printed as they would be with no rounding" {
  set_time_limit(120s)
  var rng = random.new(1), counts = Map<Case, Int>()
  for _ in 0..20_000 {
    for case in draw(edit rng).compare() { counts.increment(case) }
  }

  expect Case.all.filter(case => (counts.get(case) else 0) < 50) == []
}
