// The example job, for the tests of several modules.
import ./job { Job }

pub const buck_json: [u8] = embed "../examples/buck.json"

pub fn buck() -> Job {
  job.read(buck_json) catch _ { panic("the example is valid") }
}
