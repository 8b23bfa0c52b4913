import ./samples

test "the example is read, and each core is matched with its material" {
  job = read(samples.buck_json)
  expect job.requirement.inductance_uh == 220.0 and job.wires[0].outer_mm == 0.704
  expect job.candidates.map(each => each.core.name).join(", ")
    == "ETD34, ETD29, E25, E16, E35 powder"
  expect job.candidates[0].material.name == "power ferrite"
  expect job.candidates[4].material.name == "iron powder"
  expect job.candidates[4].core.gap.list() == [0]
}

test "gaps go up in exact steps, and never past the largest" {
  expect Gaps { min_mm: 0.1, max_mm: 0.3, step_mm: 0.1 }.list() == [0.1, 0.2, 0.3]
  expect Gaps { min_mm: 0, max_mm: 0.025 }.list() == [0, 0.01, 0.02]
}

test "a real gap is never below 0, and a gap of 0 stays exactly that" {
  gaps = Gaps { min_mm: 0, max_mm: 2, tolerance_mm: 0.05 }
  expect gaps.extremes(2) == (1.95, 2.05)
  expect gaps.extremes(0.03) == (0, 0.08)
  expect gaps.extremes(0) == (0, 0)
}

// Returns the message for the example with one mistake in it.
fn refusal(right: Str, wrong: Str) -> Text {
  _ = read(samples.buck_json.replace(right, wrong)) catch e { return e.message }
  "accepted"
}

test "a mistake is refused, with its place and its reason" {
  expect refusal(`"peak_a": 5`, `"peak_a": 0`) == "requirement.peak_a: must be from 1e-9 to 1e9"
  expect refusal(`"peak_a": 5`, `"peak_a": "NaN"`) == "requirement.peak_a: must be a finite number"
  expect refusal(`"peak_a": 5,`, `"peak_a": 5`)
    == "the job must be JSON, but has a syntax error at line 3, column 39"
  expect refusal(`"peak_a": 5,`, "") == "requirement.peak_a: is needed"
  expect refusal(`"layer_tape_mm"`, `"layer_tap_mm"`)
    == "requirement.layer_tap_mm: line 4: layer_tap_mm isn't allowed here. Did you mean layer_tape_mm?"
  expect refusal(`"ripple_a": 1.2`, `"ripple_a": 10.1`)
    == "requirement: ripple_a can't be more than twice peak_a"
  expect refusal(`"ambient_c": 40`, `"ambient_c": 100`)
    == "requirement: max_temperature_c must be above ambient_c"
  expect refusal(`[[0, 0], [25, 110]`, `[[25, 110]`)
    == "materials[0].magnetization: must start at [0, 0]"
  expect refusal(`[50, 210]`, `[25, 210]`)
    == "materials[0].magnetization: must have H rising and B never falling"
  expect refusal(`[50, 3.4]`, `[50, 0.4]`)
    == "materials[0].loss[0].points: must have B rising and the loss never falling"
  expect refusal(`[5, 0.9]`, `[5, 0]`)
    == "materials[1].loss[0].points: can have a zero only in the point [0, 0]"
  expect refusal(`"frequency_khz": 200`, `"frequency_khz": 50`)
    == "materials[0].loss: must be in order of rising frequency"
  expect refusal(`0.704`, `0.6`) == "wires[0]: outer_mm can't be less than copper_mm"
  expect refusal(`0.704`, `0.7040001`)
    == "wires[0].outer_mm: must have at most 6 digits after the point"
  expect refusal(`"price": 1.45`, `"price": -1`) == "cores[0].price: must be 0 to 1000000000"
  expect refusal(`"max_mm": 1.5`, `"max_mm": 0.05`)
    == "cores[3].gap: max_mm can't be less than min_mm"
  expect refusal(`"max_mm": 1.5`, `"max_mm": 10`)
    == "cores[3]: gap.max_mm must be less than both window.length_mm and path_mm"
  expect refusal(`"step_mm": 0.05`, `"step_mm": 0`)
    == "cores[0].gap.step_mm: must be 0.001 to 10000"
  expect refusal(`"E16"`, `"E\u001b16"`) == "cores[3].name: can't have control characters"
  expect refusal(`"E16"`, `"E25"`) == `cores[3].name: "E25" is used twice`
  expect refusal(`"0.80 mm"`, `"0.63 mm"`) == `wires[1].name: "0.63 mm" is used twice`
  expect refusal(`"name": "iron powder"`, `"name": "power ferrite"`)
    == `materials[1].name: "power ferrite" is used twice`
  expect refusal(`"material": "iron powder"`, `"material": "iron"`)
    == `cores[4].material: no material is named "iron"`
}

test "a limit is allowed, and anything past it is refused" {
  expect refusal(`"ripple_a": 1.2`, `"ripple_a": 10`) == "accepted"
  expect refusal(`"ripple_a": 1.2`, `"ripple_a": 10.000000000000002`)
    == "requirement: ripple_a can't be more than twice peak_a"
  expect refusal(`"ambient_c": 40`, `"ambient_c": -200`) == "accepted"
  expect refusal(`"ambient_c": 40`, `"ambient_c": -200.1`)
    == "requirement.ambient_c: must be from -200 to 1000"
  expect refusal(`"path_mm": 37.6`, `"path_mm": 1.500001`) == "accepted"
  expect refusal(`"path_mm": 37.6`, `"path_mm": 1.5`)
    == "cores[3]: gap.max_mm must be less than both window.length_mm and path_mm"
}

test "a permeability's tolerance is from 0 to 90" {
  (percent, expected) = each(
    ("0", "accepted"),
    ("1e-12", "accepted"),
    ("90", "accepted"),
    ("90.001", "materials[1].tolerance_percent: must be from 0 to 90"),
    ("-0.001", "materials[1].tolerance_percent: must be from 0 to 90"),
  )
  name = `"name": "iron powder"`
  expect refusal(name, "{name}, \"tolerance_percent\": {percent}") == expected
}

test "the widest gap has to be shorter than the window and the path" {
  too_wide =
    "cores[3]: gap.max_mm plus gap.tolerance_mm must be less than both window.length_mm and path_mm"
  expect refusal(`"max_mm": 1.5`, `"max_mm": 1.5, "tolerance_mm": 8.499999`) == "accepted"
  expect refusal(`"max_mm": 1.5`, `"max_mm": 1.5, "tolerance_mm": 8.5`) == too_wide
  expect refusal(`"max_mm": 1.5`, `"max_mm": 10, "tolerance_mm": 0.05`) == too_wide
  expect refusal(`"max_mm": 1.5`, `"max_mm": 1.5, "tolerance_mm": -0.05`)
    == "cores[3].gap.tolerance_mm: must be 0 to 10000"

  loose = samples.buck_json.replace(`"max_mm": 1.5`, `"max_mm": 1.5, "tolerance_mm": 0.1`)
  expect read(loose.replace(`"path_mm": 37.6`, `"path_mm": 1.600001`)).candidates.size == 5
  expect read(loose.replace(`"path_mm": 37.6`, `"path_mm": 1.6`)) fails Invalid {
    message: too_wide,
  }
}

const not_offered =
  "cores[3].gap: each gap in stock_mm must be one that min_mm, max_mm and step_mm offer"

// Returns the message for the example with other gaps for its E16.
fn gap_refusal(fields: Str) -> Text {
  refusal(`"min_mm": 0.1, "max_mm": 1.5, "step_mm": 0.05`, fields)
}

test "a stocked gap has to be one that the core offers" {
  (stock, expected) = each(
    ("[]", "accepted"),
    ("[0.1, 1.5]", "accepted"),
    ("[1, 0.35, 1.0, 0.15]", "accepted"),
    ("[1, 1.02]", not_offered),
    ("[1.000001, 1]", not_offered),
    ("[0.05]", not_offered),
    ("[1.55]", not_offered),
    ("[1, -1]", "cores[3].gap.stock_mm[1]: must be 0 to 10000"),
    ("1", "cores[3].gap.stock_mm: must be a list"),
  )
  expect gap_refusal(`"min_mm": 0.1, "max_mm": 1.5, "step_mm": 0.05, "stock_mm": ` + stock)
    == expected
}

test "stocked gaps step from min_mm, so max_mm may not be one" {
  gaps = `"min_mm": 0.15, "max_mm": 1.5, "step_mm": 0.1, "stock_mm": `
  expect gap_refusal(gaps + "[0.15, 1.45]") == "accepted"
  expect gap_refusal(gaps + each("[1]", "[1.5]")) == not_offered
}

test "no gap at all can't be in stock, even if it's offered" {
  expect gap_refusal(`"min_mm": 0, "max_mm": 1.5, "stock_mm": [0, 1]`)
    == "cores[3].gap: each gap in stock_mm must be above 0"
}

test "a magnetization curve needs three points" {
  powder = "[[0, 0], [800, 75], [2000, 175], [4000, 300], [8000, 470], [16000, 660]]"
  expect refusal(powder, "[[0, 0], [800, 75], [2000, 175]]") == "accepted"
  expect refusal(powder, each("[]", "[[0, 0]]", "[[0, 0], [1200, 390]]", "[[1, 1], [0, 0]]"))
    == "materials[1].magnetization: must have at least three points"
}

test "a blank name is refused" {
  expect refusal(`"E16"`, `" "`) == "cores[3].name: can't be blank"
}

test "an empty list is refused" {
  list = each("materials", "wires", "cores")
  (_, some(rest)) = samples.buck_json.cut_bytes("\"{list}\": [") else panic("the example has it")
  (items, _) = rest.cut_bytes("\n  ]")
  expect refusal(items.utf8_lossy(), "") == "{list}: can't be empty"
}

test "there's no tape unless it's asked for" {
  expect read(samples.buck_json.replace(`, "layer_tape_mm": 0.05`, "")).requirement.layer_tape_mm
    == 0
}
