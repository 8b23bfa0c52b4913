// Decides what a winding sheet warns of. A note never changes a design or its rank.
import ./allowance { reaches }
import ./performance { Unbiased }
import ./problem { Sheet }

// These are in the order that they're given in.
pub type Note = may_be_saturated(unbiased_uh: F64) | cheaper_design_unjudged

// The note's wording in the report calls this "a tenth".
const saturation_ratio = 10.0

// A core may be saturated if the peak current takes nearly all of its inductance away.
fn may_be_saturated(at_peak_uh: F64, unbiased_uh: F64) -> Bool {
  not reaches(at_peak_uh, unbiased_uh / saturation_ratio)
}

pub fn for_sheet(sheet: Sheet, unbiased: Unbiased, has_cheaper_unjudged: Bool) -> List<Note> {
  var notes = List<Note>()
  if may_be_saturated(sheet.design.peak.inductance_uh, unbiased.nominal_uh) {
    notes.push(:may_be_saturated(unbiased.nominal_uh))
  }

  if has_cheaper_unjudged { notes.push(:cheaper_design_unjudged) }
  notes
}

expect may_be_saturated(99.9999, 1000.0)
  and not may_be_saturated(each(99.999_999_91, 100.0), 1000.0)
