// The example job, for the tests of several modules.
import ./circuit { Magnetization }
import ./core_loss { Curves }
import ./job { Candidate, Job, Material }

pub const buck_json: [u8] = embed "../examples/buck.json"

pub fn buck() -> Job {
  job.read(buck_json) catch _ { panic("the example is valid") }
}

pub fn set_magnetization(edit candidate: Candidate, magnetization: Magnetization) {
  candidate.material = Frozen.of(Material { ..candidate.material.value, magnetization })
}

pub fn set_loss(edit candidate: Candidate, loss: Curves) {
  candidate.material = Frozen.of(Material { ..candidate.material.value, loss })
}
