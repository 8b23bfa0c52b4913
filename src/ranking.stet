// Judges every candidate, and puts those that pass in order of cost.
import ./cost
import ./hints { Hint }
import ./job { Candidate, Job }
import ./notes { Note }
import ./performance { Performance }
import ./problem { Problem, Sheet }
import ./search
import ./verdict { Reason }

pub data Passed { candidate: Candidate, sheet: Sheet, performance: Performance, notes: List<Note> }
pub data Rejected { candidate: Candidate, reason: Reason, hints: List<Hint> }
pub data Ranking { passed: List<Passed>, rejected: List<Rejected> }

spec fn is_entered(candidate: Candidate, job: Job) -> Bool {
  any entered in job.candidates { identical(entered, candidate) }
}

// Says what's asked of a core. Only the lesser of two slopes may pass it.
spec fn problem_of(job: Job, candidate: Candidate) -> Problem {
  Problem { need: job.requirement, wires: job.wires, candidate, slope: :lesser }
}

// Cores that cost the same, and those that are rejected, stay in the job's order.
pub fn rank(job: Job) -> Ranking {
  claim if succeeds {
    every each in result.passed { each.sheet.solves(problem_of(job, each.candidate)) }
  }

  claim if succeeds {
    every i in 1..result.passed.size {
      result.passed[i - 1].sheet.bill.total() <= result.passed[i].sheet.bill.total()
    }
  }

  // No design that works is cheaper than a core's sheet.
  claim if succeeds {
    every each in result.passed {
      every rival: Sheet {
        if rival.solves(problem_of(job, each.candidate)) {
          each.sheet.bill.total() <= rival.bill.total()
        }
      }
    }
  }

  // No design works on a core that's rejected.
  claim if succeeds {
    every each in result.rejected {
      every rival: Sheet { not rival.solves(problem_of(job, each.candidate)) }
    }
  }

  // Each core is listed as often as it was entered.
  claim if succeeds {
    every name: Text {
      result.passed.count(each => each.candidate.core.name == name)
          + result.rejected.count(each => each.candidate.core.name == name)
        == job.candidates.count(each => each.core.name == name)
    }
  }

  // It's listed with the dimensions and the material that it was entered with.
  claim if succeeds {
    every each in result.passed { is_entered(each.candidate, job) }
      and every each in result.rejected { is_entered(each.candidate, job) }
  }

  claim if fails { cost.of_wire failed _ }

  var passed = List<Passed>(), rejected = List<Rejected>()
  for candidate in job.candidates {
    problem = Problem { need: job.requirement, wires: job.wires, candidate }
    match search.judge(problem) {
      :usable(sheet, has_cheaper_unjudged) => {
        performance = Performance(job.requirement, candidate, sheet.design)
        warnings = notes.for_sheet(sheet, performance.unbiased, has_cheaper_unjudged)
        passed.push(Passed { candidate, sheet, performance, notes: warnings })
      }
      :rejected(reason) => {
        rejected.push(Rejected { candidate, reason, hints: hints.for_reason(problem, reason) })
      }
    }
  }

  passed.sort_by(each => each.sheet.bill.total())
  Ranking { passed, rejected }
}
