// One way to build an inductor on a core, and what it takes for that to work.
//
// A design has two halves, which share only the turns. The coil depends on the wire, and the flux
// depends on the gap, so a search can work out each once and try them in pairs.
import ./allowance { raised }
import ./batch { Batch }
import ./circuit { Circuit, Magnetization, Slope, Solution }
import ./copper { Conductor }
import ./core_loss
import ./job { Candidate, Core, Requirement, Wire }
import ./units { Spacing, meters }
import ./winding { Turns, Winding }

pub data Coil { wire: Wire, winding: Winding, length_m: F64 }

// Returns none if the turns don't fit.
pub fn wind(need: Requirement, core: Core, wire: Wire, turns: Turns) -> Coil? {
  claim (result is none)
    == (winding.pack(turns, core.window, wire.outer_mm, need.layer_tape_mm) is none)
  claim if result is some(coil) { coil.wire == wire }

  packed = try winding.pack(turns, core.window, wire.outer_mm, need.layer_tape_mm)
  length_m = packed.wire_length(core.window, wire.outer_mm, need.layer_tape_mm)
  Coil { wire, winding: packed, length_m }
}

pub fn Coil.conductor(self, need: Requirement, celsius: F64) -> Conductor {
  Conductor(@wire.copper_mm, @wire.outer_mm, celsius, need.frequency_khz)
}

pub fn Coil.loss_w(self, need: Requirement, celsius: F64) -> F64 {
  @conductor(need, celsius).loss_w(@length_m, @winding.layers, need.peak_a, need.ripple_a)
}

pub proof fn coil_grows(need: Requirement, core: Core, few: Coil, many: Coil) {
  require few.wire == many.wire, few.winding.turns <= many.winding.turns
  require identical(wind(need, core, few.wire, few.winding.turns), some(few))
  require identical(wind(need, core, many.wire, many.winding.turns), some(many))
  claim 0.0 <= few.length_m <= many.length_m
  claim 0.0 <= few.loss_w(need, need.max_temperature_c) <= many.loss_w(need, need.max_temperature_c)

  winding.more_turns_take_more_wire(
    few.winding, many.winding, core.window, few.wire.outer_mm, need.layer_tape_mm,
  )
  copper.more_wire_loses_more(
    few.conductor(need, need.max_temperature_c),
    (few.length_m, few.winding.layers),
    (many.length_m, many.winding.layers),
    need.peak_a,
    need.ripple_a,
  )
}

pub fn circuit_of(core: Core, gap: Spacing, permeability: F64 = 1.0) -> Circuit {
  Circuit(core.area_mm2, core.path_mm, gap, core.window.length_mm, permeability)
}

// Returns the parts that may arrive, if this gap is ordered.
pub fn batch_of(candidate: Candidate, gap: Spacing) -> Batch {
  claim identical(result.nominal, circuit_of(candidate.core, gap))
  claim if not candidate.has_tolerance(gap) { result.is_uniform() }

  nominal = circuit_of(candidate.core, gap)
  if not candidate.has_tolerance(gap) { return Batch.uniform(nominal) }

  (narrowest, widest) = candidate.core.gap.extremes(gap)
  share = candidate.material.tolerance_percent / 100.0
  Batch {
    nominal,
    low: circuit_of(candidate.core, widest, 1.0 - share),
    high: circuit_of(candidate.core, narrowest, 1.0 + share),
  }
}

// Returns none if the peak current takes the high part to the magnetization curve's last stretch,
// or past it.
pub fn at_peak(
  need: Requirement,
  candidate: Candidate,
  gap: Spacing,
  turns: Turns,
  slope: Slope,
) -> Solution? {
  claim if result is some(peak) {
    batch_of(candidate, gap)
      .is_solution(candidate.material.magnetization, turns, need.peak_a, slope, peak)
  }

  claim if result is some(peak) { peak.inductance_uh >= 0.0 }
  claim if result is none {
    curve = candidate.material.magnetization
    raised(F64(turns) * need.peak_a)
      >= batch_of(candidate, gap).high.drive_at(curve[curve.size - 2])
  }

  batch_of(candidate, gap).solve(candidate.material.magnetization, turns, need.peak_a, slope)
}

pub proof fn fewer_turns_stay_on_curve(
  need: Requirement,
  candidate: Candidate,
  gap: Spacing,
  few: Turns,
  many: Turns,
  slope: Slope,
) {
  require few <= many, at_peak(need, candidate, gap, many, slope) is not none
  claim at_peak(need, candidate, gap, few, slope) is not none

  prove 0.0 <= F64(few) * need.peak_a <= F64(many) * need.peak_a

  allowance.raising_keeps_order(F64(few) * need.peak_a, F64(many) * need.peak_a)
}

// The amplitude of the flux density in each of the three parts that heat is judged on. Any of them
// may have the largest, since a part that's further along its curve swings less.
pub data Ripples { nominal_mt: F64, low_mt: F64, high_mt: F64 }

pub fn Ripples.largest_mt(self) -> F64 { max(@nominal_mt, max(@low_mt, @high_mt)) }

// The peak current has to be on the magnetization curve.
fn amplitude_mt(need: Requirement, curve: Magnetization, part: Circuit, turns: Turns) -> F64 {
  part.flux_amplitude_mt(curve, turns, need.peak_a, need.ripple_a)
    else panic("the peak is on the curve, and the valley is no further from zero")
}

pub fn ripples_of(need: Requirement, candidate: Candidate, gap: Spacing, turns: Turns) -> Ripples {
  spec ordered = batch_of(candidate, gap)
  spec points = candidate.material.magnetization
  claim identical(result.nominal_mt, amplitude_mt(need, points, ordered.nominal, turns))
  claim identical(result.low_mt, amplitude_mt(need, points, ordered.low, turns))
  claim identical(result.high_mt, amplitude_mt(need, points, ordered.high, turns))

  (parts, curve) = (batch_of(candidate, gap), candidate.material.magnetization)
  nominal_mt = amplitude_mt(need, curve, parts.nominal, turns)
  if parts.is_uniform() {
    return Ripples { nominal_mt, low_mt: nominal_mt, high_mt: nominal_mt }
  }

  Ripples {
    nominal_mt,
    low_mt: amplitude_mt(need, curve, parts.low, turns),
    high_mt: amplitude_mt(need, curve, parts.high, turns),
  }
}

proof fn less_current_drives_less(less_a: F64, more_a: F64, turns: Turns) {
  require 0.0 <= less_a <= more_a <= 1e9
  claim 0.0 <= F64(turns) * less_a <= F64(turns) * more_a
  claim 0.0 <= raised(F64(turns) * less_a) <= raised(F64(turns) * more_a)
}

// Without its tolerances, a design has just the nominal part's ripple.
pub proof fn nominal_ripple_is_kept(
  need: Requirement,
  candidate: Candidate,
  gap: Spacing,
  turns: Turns,
  slope: Slope,
) {
  require at_peak(need, candidate, gap, turns, slope) is not none

  spec nominal_mt = ripples_of(need, candidate, gap, turns).nominal_mt
  claim identical(ripples_of(need, candidate.without_tolerances(), gap, turns), Ripples {
    nominal_mt,
    low_mt: nominal_mt,
    high_mt: nominal_mt,
  })

  less_current_drives_less((need.peak_a - need.ripple_a).abs(), need.peak_a, turns)
  prove ripples_of(need, candidate.without_tolerances(), gap, turns) returns _
}

// Returns none if the loss curves don't cover the ripple. A steady current needs no curve.
pub fn core_loss_w(need: Requirement, candidate: Candidate, amplitude_mt: F64) -> F64? {
  claim (result is not none)
    == (need.ripple_a == 0.0
      or core_loss.is_measured(candidate.material.loss, need.frequency_khz, amplitude_mt))
  claim if result is some(watts) { watts >= 0.0 }

  if need.ripple_a == 0.0 { return 0.0 }
  kw_per_m3 = try core_loss.density(candidate.material.loss, need.frequency_khz, amplitude_mt)
  volume_m3 = candidate.core.area_mm2 / 1e6 * meters(candidate.core.path_mm)
  kw_per_m3 * 1e3 * volume_m3
}

// Returns none unless the loss curves cover all three ripples. Loss never falls as the ripple
// grows, so this is the largest ripple's. It compares the losses, so that rounding can't put it
// below the nominal part's.
pub fn worst_core_loss_w(need: Requirement, candidate: Candidate, ripples: Ripples) -> F64? {
  spec amplitudes = [ripples.nominal_mt, ripples.low_mt, ripples.high_mt]
  claim (result is not none)
    == every each_mt in amplitudes { core_loss_w(need, candidate, each_mt) is not none }
  claim if result is some(worst) {
    every each_mt in amplitudes {
      core_loss_w(need, candidate, each_mt) is some(watts) and watts <= worst
    } and any each_mt in amplitudes { core_loss_w(need, candidate, each_mt) == worst }
  }

  claim if result is some(worst) { worst >= 0.0 }

  nominal_w = try core_loss_w(need, candidate, ripples.nominal_mt)
  proof allowance.raising_keeps_order(ripples.low_mt, ripples.nominal_mt)
  proof allowance.raising_keeps_order(ripples.nominal_mt, ripples.high_mt)
  if ripples.low_mt == ripples.nominal_mt == ripples.high_mt { return nominal_w }
  low_w = try core_loss_w(need, candidate, ripples.low_mt)
  high_w = try core_loss_w(need, candidate, ripples.high_mt)
  max(nominal_w, max(low_w, high_w))
}

// Returns a floor under the core loss of any turns from `first` to `last` that have the inductance
// and a ripple on the loss curves, or none if no turns can. The high part stands for the batch,
// which has no more inductance and no less loss.
pub fn least_core_loss_w(
  need: Requirement,
  candidate: Candidate,
  parts: Batch,
  first: Turns,
  last: Turns,
) -> F64? {
  material = candidate.material
  bounds = try parts.high.bounds(material.magnetization, first, last, need.peak_a, need.ripple_a)
  if not need.is_met_by(bounds.most_uh) { return none }
  if need.ripple_a == 0.0 { return 0.0 }

  var least_mt = bounds.least_amplitude_mt
  for (start_mt, _) in core_loss.ends_mt(material.loss, need.frequency_khz) {
    least_mt = max(least_mt, start_mt)
  }

  if least_mt > bounds.most_amplitude_mt { return none }
  core_loss_w(need, candidate, least_mt)
}

// Returns the first ripple that the loss curves don't cover, of the nominal, low and high parts.
pub fn uncovered_mt(need: Requirement, candidate: Candidate, ripples: Ripples) -> F64? {
  [ripples.nominal_mt, ripples.low_mt, ripples.high_mt].first_where(
    each_mt => core_loss_w(need, candidate, each_mt) is none
  )
}

// Returns the heat that the part gives off at a temperature.
pub fn cooling_w(need: Requirement, core: Core, celsius: F64) -> F64 {
  need.cooling_w_per_m2_k * core.surface_mm2 / 1e6 * (celsius - need.ambient_c)
}

pub data Design { coil: Coil, gap_mm: Spacing, peak: Solution, ripples: Ripples, core_loss_w: F64 }

pub fn Design.loss_w(self, need: Requirement, celsius: F64) -> F64 {
  @core_loss_w + @coil.loss_w(need, celsius)
}

// A part warms up from the ambient temperature, so it can never reach one at which it would give
// off more heat than it makes.
pub fn Design.stays_under(self, need: Requirement, core: Core, celsius: F64) -> Bool {
  @loss_w(need, celsius) < cooling_w(need, core, celsius)
}

// Returns the temperature at which losses and cooling balance, erring upward. Copper's loss depends
// on the temperature, so this halves a range until its ends meet.
pub fn Design.temperature_c(self, need: Requirement, core: Core) -> F64 {
  require @stays_under(need, core, need.max_temperature_c)
  claim need.ambient_c <= result <= need.max_temperature_c
  claim @stays_under(need, core, result)

  var warming: F64 = need.ambient_c, cooling: F64 = need.max_temperature_c
  loop {
    invariant need.ambient_c <= warming <= cooling <= need.max_temperature_c

    // The upper end is always one that the part stays under, so it's safe to return.
    invariant @stays_under(need, core, cooling)

    middle = (warming + cooling) / 2.0
    if not (warming < middle < cooling) { return cooling }
    if @stays_under(need, core, middle) { cooling = middle } else { warming = middle }
  }
}
