// These tests run the real main on a simulated machine.
import server/scenarios { CommandResult, run_command }
import ./samples

const buck_report: [u8] = embed "../examples/buck.txt"

fn text_of(bytes: [u8]) -> Text { bytes.utf8() else panic("the examples are UTF-8") }

fn with_tool(scene: fn()) {
  scenarios.run(main, autostart: false, files: [("buck.json", text_of(samples.buck_json))], scene)
}

// Runs the example from standard input, with some of its text replaced.
fn run_changed(from: Str, to: Str) -> CommandResult {
  run_command("-", input: text_of(samples.buck_json).replace(from, to))
}

test "the example gives its report" with scenarios {
  with_tool(() => {
    expect run_command("buck.json") == CommandResult { stdout: text_of(buck_report) }
  })
}

const readme: [u8] = embed "../README.md"

fn readme_between(start: Str, end: Str) -> Text {
  (_, some(rest)) = readme.cut_bytes(start) else panic("README.md has an example")
  text_of(rest.cut_bytes(end).0)
}

test "README.md's example gives the report that it shows" with scenarios {
  with_tool(() => {
    expect run_command("-", input: readme_between("<<'END'\n", "END\n"))
      == CommandResult { stdout: readme_between("```text\n", "```") }
  })
}

const loose_json: [u8] = embed "../examples/tolerances.json"
const loose_report: [u8] = embed "../examples/tolerances.txt"

test "the example with tolerances gives its report" with scenarios {
  with_tool(() => {
    expect run_command("-", input: text_of(loose_json))
      == CommandResult { stdout: text_of(loose_report) }
  })
}

test "tolerances of 0 change nothing in the report" with scenarios {
  input = text_of(samples.buck_json)
    .replace(`"step_mm"`, `"tolerance_mm": 0, "step_mm"`)
    .replace(`"loss"`, `"tolerance_percent": 0, "loss"`)
  with_tool(() => {
    expect run_command("-", input: input) == CommandResult { stdout: text_of(buck_report) }
  })
}

const stock_json: [u8] = embed "../examples/stock.json"
const stock_report: [u8] = embed "../examples/stock.txt"

test "the example with stock gives its report" with scenarios {
  with_tool(() => {
    expect run_command("-", input: text_of(stock_json))
      == CommandResult { stdout: text_of(stock_report) }
  })
}

test "an empty stock changes nothing in the report" with scenarios {
  with_tool(() => {
    expect run_changed(`"step_mm"`, `"stock_mm": [], "step_mm"`)
      == CommandResult { stdout: text_of(buck_report) }
  })
}

// Each job in this folder has its whole report beside it.
const cases = embed "../test/cases/"

fn case_file(name: Str) -> Text {
  (_, bytes) = cases.first_where(file => file.0 == name) else panic("no case has that file")
  text_of(bytes)
}

test "each case gives its whole report" with scenarios {
  (name, exit_code) = each(
    ("free_wire", u8(0)),
    ("reversing_ripple", u8(0)),
    ("stock_ties", u8(0)),
    ("shallow_windows", u8(1)),
    ("three_hints", u8(1)),
    ("too_hot", u8(1)),
  )
  with_tool(() => {
    expect run_command("-", input: case_file("{name}.json"))
      == CommandResult { exit_code, stdout: case_file("{name}.txt") }
  })
}

test "if no core passes, there's no table, and it exits with 1" with scenarios {
  with_tool(() => {
    outcome = run_changed(`"frequency_khz": 100`, `"frequency_khz": 500`)
    expect outcome.exit_code == 1 and outcome.stderr == ""
    expect outcome.stdout.starts_with(
      "0 of 5 cores can give 220 µH at 5 A and stay under 100 °C.\n\nRejected: ETD34"
    )
    expect outcome.stdout.count("The material's loss curves don't cover 500 kHz.") == 5
  })
}

test "a job that can't be used prints no report, and exits with 2" with scenarios {
  with_tool(() => {
    expect run_command("x")
      == CommandResult { exit_code: 2, stderr: "corecheck: \"x\": no such file or folder\n" }
    expect run_changed(`"price": 1.45`, `"price": -1`) == CommandResult {
      exit_code: 2,
      stderr: "corecheck: cores[0].price: must be 0 to 1000000000\n",
    }

    expect run_changed("[800, 75], [2000, 175], [4000, 300], [8000, 470], ", "") == CommandResult {
      exit_code: 2,
      stderr: "corecheck: materials[1].magnetization: must have at least three points\n",
    }

    expect run_changed(`"max_mm": 2.5`, `"max_mm": 19, "tolerance_mm": 0.4`) == CommandResult {
      exit_code: 2,
      stderr: "corecheck: cores[1]: gap.max_mm plus gap.tolerance_mm must be less than both window.length_mm and path_mm\n",
    }

    expect run_changed(`"max_mm": 2.5`, `"max_mm": 2.5, "stock_mm": [1, 1.52]`) == CommandResult {
      exit_code: 2,
      stderr: "corecheck: cores[0].gap: each gap in stock_mm must be one that min_mm, max_mm and step_mm offer\n",
    }

    expect run_changed(`"ETD29"`, `"ETD34"`) == CommandResult {
      exit_code: 2,
      stderr: "corecheck: cores[1].name: \"ETD34\" is used twice\n",
    }

    expect run_command("").exit_code == 2
  })
}

// It takes some 20,000 turns of 10 m each, at a billion for each meter.
const priceless: [u8] = embed "../test/priceless.json"

test "a cost that's too large to count stops the run" with scenarios {
  // With a flat last stretch, the winding is only tried to see whether more points might help.
  input = text_of(priceless).replace("[2000, 2000]", each("[2000, 2000]", "[2000, 1000]"))
  with_tool(() => {
    expect run_command("-", input: input) == CommandResult {
      exit_code: 2,
      stderr: "corecheck: a winding's wire costs too much to count\n",
    }
  })
}
