// corecheck JOB
//
// Exits with 0 if some core passes, 1 if none does, 2 if the job can't be read or is invalid, and 3
// if output was lost. A closed pipe ends it with 141, before main can return.
import cli
import io
import system
import ./job
import ./ranking
import ./report

// Finds the cheapest turns, wire and air gap that make each substitute inductor core usable, or
// says why there are none.
data Options {
  // a JSON file of the requirement, materials, wires and cores, or - for standard input
  job: cli.FileOrDash,
}

Options is cli.Cli { job as "JOB" }

fn report_error(exit_code: u8, message: Str) -> u8 {
  io.report(exit_code, "corecheck: {system.unquoted_line(message)}")
}

fn main() -> u8 {
  // The report is on the whole ranking of the job that was read, with nothing changed in between.
  claim before job.read(bytes) {
    any io.Reader.read_all(_, _) returned all { all == bytes }
  }

  claim before ranking.rank(given) { last job.read returned found and identical(found, given) }
  claim before report.write(need, listed) {
    any ranking.rank(given) returned found {
      identical(need, given.requirement) and identical(listed, found)
    }
  }

  // A script can trust the exit code to say whether some core passed.
  claim every ranking.rank(_) returned found {
    result == 3 or result == if found.passed.is_empty() { 1 } else { 0 }
  }

  // A job that couldn't be read or ranked never looks like one with a verdict.
  claim every io.Reader.read_all(_, _) failed _ { result == 2 }
  claim every job.read(_) failed _ { result == 2 }
  claim every ranking.rank(_) failed _ { result == 2 }

  options = cli.read<Options>("corecheck") catch e { return cli.report(e) }
  source = io.reader_or_stdin(options.job.path()).read_all() catch e {
    return report_error(2, "{e}")
  }

  entered = job.read(source) catch e { return report_error(2, e.message) }
  ranked = ranking.rank(entered) catch _ {
    return report_error(2, "a winding's wire costs too much to count")
  }

  io.with_stdout(add => add(report.write(entered.requirement, ranked))) catch e {
    return report_error(3, "the output is incomplete: {e}")
  }

  if ranked.passed.is_empty() { 1 } else { 0 }
}
