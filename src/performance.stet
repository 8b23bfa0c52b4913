// The figures on a winding sheet that the search has no need of, and so are only worked out for the
// design that it picks.
import ./batch { Headroom }
import ./design { Design }
import ./job { Candidate, Requirement }

// The inductance by the first stretch's own slope, for the nominal, low and high parts.
pub data Unbiased { nominal_uh: F64, low_uh: F64, high_uh: F64 }

pub data Performance { temperature_c: F64, headroom: Headroom, unbiased: Unbiased }

// The design has to be one that works.
pub fn Performance.new(need: Requirement, candidate: Candidate, found: Design) -> Performance {
  (curve, turns) = (candidate.material.magnetization, found.coil.winding.turns)
  parts = design.batch_of(candidate, found.gap_mm)
  Performance {
    temperature_c: found.temperature_c(need, candidate.core),
    headroom: parts.headroom(curve, turns, found.peak, need.inductance_uh),
    unbiased: Unbiased {
      nominal_uh: parts.nominal.unbiased_uh(curve, turns),
      low_uh: parts.low.unbiased_uh(curve, turns),
      high_uh: parts.high.unbiased_uh(curve, turns),
    },
  }
}
