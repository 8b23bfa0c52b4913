// The example job, for the tests of several modules.
import ./circuit { Magnetization }
import ./core_loss { Curves }
import ./job { Candidate, Job, Material }
import ./units { Percent, Spacing }

pub const buck_json: [u8] = embed "../examples/buck.json"

pub fn buck() -> Job {
  job.read(buck_json) catch _ { panic("the example is valid") }
}

pub fn set_magnetization(edit candidate: Candidate, magnetization: Magnetization) {
  candidate.material = Frozen.of(Material { ..candidate.material.value, magnetization })
}

pub fn set_loss(edit candidate: Candidate, loss: Curves) {
  candidate.material = Frozen.of(Material { ..candidate.material.value, loss })
}

pub fn set_tolerances(edit candidate: Candidate, gap_mm: Spacing, tolerance_percent: Percent) {
  candidate.core.gap.tolerance_mm = gap_mm
  candidate.material = Frozen.of(Material { ..candidate.material.value, tolerance_percent })
}
