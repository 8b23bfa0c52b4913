// What the search is asked about one core, and what makes a sheet a right answer.
import ./circuit { Slope, Solution }
import ./cost { Bill }
import ./design { Coil, Design }
import ./job { Candidate, Core, Requirement, Wire }
import ./units { Spacing }
import ./winding { Turns }

pub data Problem { need: Requirement, wires: [Wire], candidate: Candidate, slope: Slope = :lesser }

pub fn Problem.without_tolerances(self) -> Problem {
  Problem { ..self, candidate: @candidate.without_tolerances() }
}

// Returns none if the turns don't fit.
pub fn Problem.wind(self, wire: Wire, turns: Turns) -> Coil? {
  design.wind(@need, @candidate.core, wire, turns)
}

// Returns none if the peak is beyond the magnetization curve's data.
pub fn Problem.at_peak(self, gap: Spacing, turns: Turns) -> Solution? {
  design.at_peak(@need, @candidate, gap, turns, @slope)
}

// Returns the heat that the core gives off at the temperature limit. A design has to lose less.
pub fn Problem.cooling_w(self) -> F64 {
  design.cooling_w(@need, @candidate.core, @need.max_temperature_c)
}

pub data Sheet { design: Design, bill: Bill }

pub spec fn Sheet.turns(self) -> Turns { @design.coil.winding.turns }

// Says that the coil is these turns of its wire, and that they fit the window.
pub spec fn is_wound(coil: Coil, need: Requirement, core: Core, turns: Turns) -> Bool {
  coil.winding.turns == turns
    and winding.fits(coil.winding, core.window, coil.wire.outer_mm, need.layer_tape_mm)
    and identical(design.wind(need, core, coil.wire, turns), some(coil))
}

// Says that the figures in a design are those of its turns, wire and gap, and meet the requirement.
spec fn works(found: Design, need: Requirement, candidate: Candidate, slope: Slope) -> Bool {
  turns = found.coil.winding.turns
  is_wound(found.coil, need, candidate.core, turns)
    and identical(design.at_peak(need, candidate, found.gap_mm, turns, slope), some(found.peak))
    and need.is_met_by(found.peak.inductance_uh)
    and identical(found.ripples, design.ripples_of(need, candidate, found.gap_mm, turns))
    and identical(design.worst_core_loss_w(need, candidate, found.ripples), some(found.core_loss_w))
    and found.stays_under(need, candidate.core, need.max_temperature_c) returns _
    and found.stays_under(need, candidate.core, need.max_temperature_c)
}

// Says that the sheet's design works, that it's made of a gap and a wire that were entered, and
// that the bill is its own.
pub spec fn Sheet.solves(self, problem: Problem) -> Bool {
  works(@design, problem.need, problem.candidate, problem.slope)
    and problem.candidate.core.gap.offers(@design.gap_mm)
    and problem.wires.has(@design.coil.wire)
    and @bill.is_for(problem.candidate.core, @design.gap_mm, @design.coil)
}
