// Reads the report on a job, for the tests of several modules.
import ./job { Job }
import ./ranking
import ./report

pub const curve_hint = "Other designs couldn't be judged, as the magnetization curve ends too soon."

pub const points_hint = "It might pass with more points on the magnetization curve."

pub const tolerance_hint = "It would pass without its tolerances."

pub const cheaper_note =
  "  Note          A cheaper design couldn't be judged, as the loss curves don't cover its ripple."

pub fn report_on(entered: Job) -> Text { report.write(entered.requirement, ranking.rank(entered)) }

// Returns the lines of the report, with single spaces between their words.
pub fn lines_of(entered: Job) -> List<Text> {
  report_on(entered).lines().map(line => line.words().list().join(" "))
}

// Returns the lines under the heading of a rejection.
pub fn reason_for(entered: Job) -> Text {
  report_on(entered).lines()[3..].map(line => line.trim()).join(" ")
}

// Returns the sheet's rows between its gap and its inductance.
pub fn rows_after_gap(entered: Job) -> List<Text> {
  lines = lines_of(entered)
  gap = lines.find_where(line => line.starts_with("Air gap")) else panic("the core should pass")
  end = lines.find_where(line => line.starts_with("Inductance")) else panic("a sheet has one")
  copy lines[gap + 1..end]
}
