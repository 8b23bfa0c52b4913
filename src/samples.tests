// The example job, for the tests of several modules.
import ./circuit { Magnetization }
import ./core_loss { Curve, Curves, Points }
import ./job { Candidate, Job, Material, Wire }
import ./units { Percent, Spacing }

pub const buck_json: [u8] = embed "../examples/buck.json"

pub fn buck() -> Job {
  job.read(buck_json) catch _ { panic("the example is valid") }
}

pub fn core_in(entered: Job, name: Str) -> edit Candidate {
  entered.candidates.first_where(each => each.core.name == name) else panic("no core has that name")
}

// The example's ETD34, ETD29, E25 and E16 are ferrite. Its "E35 powder" has no gap.
pub fn core(name: Str) -> Candidate {
  example = buck()
  core_in(example, name)
}

pub fn wire(name: Str) -> Wire {
  example = buck()
  example.wires.first_where(each => each.name == name) else panic("no wire has that name")
}

// Returns the example with only these of its cores, in this order.
pub fn job_with(names: [Str]) -> Job { Job { ..buck(), candidates: names.map(core) } }

pub fn set_magnetization(edit candidate: Candidate, magnetization: Magnetization) {
  candidate.material = Frozen.of(Material { ..candidate.material.value, magnetization })
}

pub fn set_loss(edit candidate: Candidate, loss: Curves) {
  candidate.material = Frozen.of(Material { ..candidate.material.value, loss })
}

// Gives the material just one loss curve, which is at the example's frequency.
pub fn set_loss_points(edit candidate: Candidate, points: Points) {
  set_loss(edit candidate, [Curve { frequency_khz: 100.0, points }])
}

pub fn etd34_with_loss(points: Points) -> Candidate {
  var etd34 = core("ETD34")
  set_loss_points(edit etd34, points)
  etd34
}

pub fn set_tolerances(edit candidate: Candidate, gap_mm: Spacing, tolerance_percent: Percent) {
  candidate.core.gap.tolerance_mm = gap_mm
  candidate.material = Frozen.of(Material { ..candidate.material.value, tolerance_percent })
}
