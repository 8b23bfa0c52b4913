// The example job, for the tests of several modules.
import ./circuit { Magnetization }
import ./core_loss { Curve, Curves, Points }
import ./job { Candidate, Job, Material, Requirement, Wire }
import ./units { Amount, Length, Percent, Positive, Spacing }

pub const buck_json: [u8] = embed "../examples/buck.json"

pub fn buck() -> Job {
  job.read(buck_json) catch _ { panic("the example is valid") }
}

pub fn core_in(entered: Job, name: Str) -> edit Candidate {
  entered.candidates.first_where(each => each.core.name == name) else panic("no core has that name")
}

// The example's ETD34, ETD29, E25 and E16 are ferrite. Its "E35 powder" has no gap.
pub fn core(name: Str) -> Candidate {
  example = buck()
  core_in(example, name)
}

pub fn wire(name: Str) -> Wire {
  example = buck()
  example.wires.first_where(each => each.name == name) else panic("no wire has that name")
}

// Returns the example with only these of its cores, in this order.
pub fn job_with(names: [Str]) -> Job { Job { ..buck(), candidates: names.map(core) } }

pub fn set_magnetization(edit candidate: Candidate, magnetization: Magnetization) {
  candidate.material = Frozen.of(Material { ..candidate.material.value, magnetization })
}

pub fn set_loss(edit candidate: Candidate, loss: Curves) {
  candidate.material = Frozen.of(Material { ..candidate.material.value, loss })
}

// Gives the material just one loss curve, which is at the example's frequency.
pub fn set_loss_points(edit candidate: Candidate, points: Points) {
  set_loss(edit candidate, [Curve { frequency_khz: 100.0, points }])
}

pub fn etd34_with_loss(points: Points) -> Candidate {
  var etd34 = core("ETD34")
  set_loss_points(edit etd34, points)
  etd34
}

pub fn set_tolerances(edit candidate: Candidate, gap_mm: Spacing, tolerance_percent: Percent) {
  candidate.core.gap.tolerance_mm = gap_mm
  candidate.material = Frozen.of(Material { ..candidate.material.value, tolerance_percent })
}

// The example with one of its ferrite cores, whose gap is within 0.05 mm and permeability 25%.
pub fn loose_job(name: Str) -> Job {
  var entered = job_with([name])
  set_tolerances(edit entered.candidates[0], 0.05, 25.0)
  entered
}

// A choke for a small current, in a core whose gap is within 0.05 mm.
pub fn choke_job(name: Str, min_mm: Spacing, max_mm: Spacing) -> Job {
  var entered = loose_job(name)
  entered.requirement = Requirement {
    ..entered.requirement,
    inductance_uh: 400.0,
    peak_a: 0.1,
    ripple_a: 0.02,
  }

  (entered.candidates[0].core.gap.min_mm, entered.candidates[0].core.gap.max_mm) = (min_mm, max_mm)
  set_tolerances(edit entered.candidates[0], 0.05, 0.0)
  entered
}

// The example's powder core, with round dimensions and a steady current.
pub fn round_job(
  inductance_uh: Positive,
  peak_a: Positive,
  area_mm2: Positive,
  path_mm: Length,
) -> Job {
  var entered = job_with(["E35 powder"])
  entered.requirement = Requirement { ..entered.requirement, inductance_uh, peak_a, ripple_a: 0.0 }
  edit core = entered.candidates[0].core
  (core.area_mm2, core.path_mm) = (area_mm2, path_mm)
  entered
}

pub fn with_ripple(take entered: Job, ripple_a: Amount, frequency_khz: Positive) -> Job {
  Job { ..entered, requirement: Requirement { ..entered.requirement, ripple_a, frequency_khz } }
}
