// Judges every candidate, and puts those that pass in order of cost.
import ./cost
import ./design
import ./job { Candidate, Job }
import ./problem { Problem, Sheet }
import ./search
import ./verdict { Reason }

pub data Passed { candidate: Candidate, sheet: Sheet, is_data_short: Bool }

pub data Rejected {
  candidate: Candidate,
  reason: Reason,
  is_curve_short: Bool,
  is_curve_sparse: Bool,
  passes_if_exact: Bool,
}

pub data Ranking { passed: List<Passed>, rejected: List<Rejected> }

spec fn is_entered(candidate: Candidate, job: Job) -> Bool {
  any entered in job.candidates { identical(entered, candidate) }
}

// Says what's asked of a core. Only the lesser of two slopes may pass it.
spec fn problem_of(job: Job, candidate: Candidate) -> Problem {
  Problem { need: job.requirement, wires: job.wires, candidate, slope: :lesser }
}

// Returns true if a core that was rejected for its inductance or its heat would pass, were each
// stretch of the magnetization curve credited with its own slope.
fn might_pass_with_more_points(problem: Problem, reason: Reason) -> Bool {
  reason is :too_little_inductance(_, _) | :too_hot(_, _)
    and search.judge(Problem { ..problem, slope: :own }) is :usable(_, _)
}

// Returns true if a core that was rejected would pass with both tolerances at 0.
fn passes_without_tolerances(problem: Problem) -> Bool {
  candidate = problem.candidate
  candidate.has_any_tolerance()
    and search.judge(Problem { ..problem, candidate: candidate.without_tolerances() })
      is :usable(_, _)
}

// Cores that cost the same, and those that are rejected, stay in the job's order.
pub fn rank(job: Job) -> Ranking {
  claim if succeeds {
    every each in result.passed { each.sheet.solves(problem_of(job, each.candidate)) }
  }

  claim if succeeds {
    every i in 1..result.passed.size {
      result.passed[i - 1].sheet.bill.total() <= result.passed[i].sheet.bill.total()
    }
  }

  // No design that works is cheaper than a core's sheet.
  claim if succeeds {
    every each in result.passed {
      every rival: Sheet {
        if rival.solves(problem_of(job, each.candidate)) {
          each.sheet.bill.total() <= rival.bill.total()
        }
      }
    }
  }

  // No design works on a core that's rejected.
  claim if succeeds {
    every each in result.rejected {
      every rival: Sheet { not rival.solves(problem_of(job, each.candidate)) }
    }
  }

  // Each core is listed as often as it was entered.
  claim if succeeds {
    every name: Text {
      result.passed.count(each => each.candidate.core.name == name)
          + result.rejected.count(each => each.candidate.core.name == name)
        == job.candidates.count(each => each.core.name == name)
    }
  }

  // It's listed with the dimensions and the material that it was entered with.
  claim if succeeds {
    every each in result.passed { is_entered(each.candidate, job) }
      and every each in result.rejected { is_entered(each.candidate, job) }
  }

  claim if fails { cost.of_wire failed _ }

  var passed = List<Passed>(), rejected = List<Rejected>()
  for candidate in job.candidates {
    problem = Problem { need: job.requirement, wires: job.wires, candidate }
    match search.judge(problem) {
      :usable(sheet, is_data_short) => passed.push(Passed { candidate, sheet, is_data_short })
      :rejected(reason) => {
        is_curve_short = design.is_curve_short(job.requirement, job.wires, candidate)
        is_curve_sparse = might_pass_with_more_points(problem, reason)
        passes_if_exact = passes_without_tolerances(problem)
        rejected.push(Rejected {
          candidate,
          reason,
          is_curve_short,
          is_curve_sparse,
          passes_if_exact,
        })
      }
    }
  }

  passed.sort_by(each => each.sheet.bill.total())
  Ranking { passed, rejected }
}
