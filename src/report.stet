// Writes the ranking, a winding sheet for each core that passes, and a reason for each of the rest.
import unicode
import ./allowance { reaches, settled }
import ./batch { Headroom }
import ./circuit { Solution }
import ./core_loss
import ./design
import ./figures { apart, apart_from_all, figure, mm }
import ./hints { Hint }
import ./job { Candidate, Requirement }
import ./notes { Note }
import ./ranking { Passed, Ranking, Rejected }
import ./units { Spacing }
import ./winding { Winding }

pub fn write(need: Requirement, ranked: Ranking) -> Text {
  var sections: List<Text> = [summary(need, ranked)]
  if not ranked.passed.is_empty() { sections.push(ranking_table(need, ranked.passed)) }
  for at, passed in ranked.passed { sections.push(winding_sheet(need, at + 1, passed)) }
  for rejected in ranked.rejected { sections.push(rejection(need, rejected)) }
  sections.join("\n")
}

fn summary(need: Requirement, ranked: Ranking) -> Text {
  entered = (ranked.passed.size + ranked.rejected.size).with_noun("core", "cores")
  "{ranked.passed.size} of {entered} can give {need.inductance_uh} µH at {need.peak_a} A and stay under {need.max_temperature_c} °C.\n"
}

fn gap_text(gap: Spacing) -> Text {
  if gap == 0 { "none" } else { mm(gap) }
}

// Writes the inductance that's found, and the one that's needed.
fn inductances(need: Requirement, peak: Solution) -> (Text, Text) {
  apart(settled(peak.inductance_uh, need.inductance_uh), need.inductance_uh)
}

// Writes a ripple so that it matches an end of a loss curve that it's on, and not one that it
// misses.
fn ripple_text(need: Requirement, curves: core_loss.Curves, amplitude_mt: F64) -> Text {
  var shown_mt = amplitude_mt, missed = List<F64>()
  for (least_mt, most_mt) in core_loss.ends_mt(curves, need.frequency_khz) {
    shown_mt = settled(settled(shown_mt, least_mt), most_mt)
    if shown_mt < least_mt { missed.push(least_mt) }
    if shown_mt > most_mt { missed.push(most_mt) }
  }

  "±{apart_from_all(shown_mt, missed)} mT"
}

fn ranking_table(need: Requirement, passed: [Passed]) -> Text {
  var rows: List<List<Text>> = [["Rank", "Core", "Cost", "Turns", "Wire", "Gap", "µH", "°C"]]
  for at, each in passed {
    found = each.sheet.design
    rows.push([
      "{at + 1}",
      each.candidate.core.name,
      each.sheet.bill.total().text(),
      "{found.coil.winding.turns}",
      found.coil.wire.name,
      gap_text(found.gap_mm),
      inductances(need, found.peak).0,
      apart(each.performance.temperature_c, need.max_temperature_c).0,
    ])
  }

  unicode.format_table(rows, [:right, :left, :right, :right, :left, :left, :right, :right])
}

fn layers_text(packed: Winding) -> Text {
  full = packed.turns_per_layer.with_noun("turn", "turns")
  if packed.last_layer_turns == packed.turns_per_layer { return "{packed.layers} of {full}" }
  "{packed.layers} ({packed.layers - 1} of {full}, then 1 of {packed.last_layer_turns})"
}

fn currents_text(headroom: Headroom, peak_a: F64) -> Text {
  start = if headroom.least_a > 0.0 {
    least_a = if reaches(headroom.least_a, peak_a) { peak_a } else { headroom.least_a }
    "only from {apart(least_a, peak_a).0} A "
  } else {
    ""
  }

  beyond = if headroom.reaches_last_stretch {
    ", where the magnetization curve's last stretch begins"
  } else {
    ""
  }

  "{start}up to {apart(headroom.most_a, peak_a).0} A{beyond}"
}

fn tolerances_text(candidate: Candidate, gap: Spacing) -> Text {
  (narrowest, widest) = candidate.core.gap.extremes(gap)
  percent = candidate.material.tolerance_percent
  var named = List<Text>()
  if narrowest < widest {
    named.push("gap {narrowest.text().without_trailing_zeros()} to {mm(widest)}")
  }

  if percent > 0.0 { named.push("permeability ±{percent}%") }
  named.join(", ")
}

fn spread_text(values: [F64], unit: Str) -> Text {
  [nominal, low, high] = values else panic("there's a value for each of the three parts")
  "{figure(nominal)} {unit}, from {figure(low)} to {figure(high)}"
}

// Returns the rows to order and inspect the parts by, if they may differ from the nominal one.
fn tolerance_rows(passed: Passed) -> List<List<Text>> {
  (candidate, found) = (passed.candidate, passed.sheet.design)
  if not candidate.has_tolerance(found.gap_mm) { return [] }

  unbiased = passed.performance.unbiased
  unbiased_uh = [unbiased.nominal_uh, unbiased.low_uh, unbiased.high_uh]
  al_nh = unbiased_uh.map(each_uh => each_uh * 1e3 / F64(found.coil.winding.turns).powi(2))
  [
    ["Tolerances", tolerances_text(candidate, found.gap_mm)],
    ["Unbiased", spread_text(unbiased_uh, "µH")],
    ["AL", spread_text(al_nh, "nH")],
  ]
}

fn note_text(note: Note) -> Text {
  match note {
    :may_be_saturated(unbiased_uh) => "It keeps under a tenth of its unbiased {figure(unbiased_uh)} µH, so the core may be saturated."
    :cheaper_design_unjudged =>
      "A cheaper design couldn't be judged, as the loss curves don't cover its ripple."
  }
}

fn winding_sheet(need: Requirement, rank: Int, passed: Passed) -> Text {
  (core, material) = (passed.candidate.core, passed.candidate.material)
  (found, bill) = (passed.sheet.design, passed.sheet.bill)
  (coil, packed) = (found.coil, found.coil.winding)
  celsius = passed.performance.temperature_c
  (inductance, needed) = inductances(need, found.peak)
  (temperature, limit) = apart(celsius, need.max_temperature_c)
  headroom = passed.performance.headroom
  tape = if packed.layers > 1 and need.layer_tape_mm > 0 {
    ", with {mm(need.layer_tape_mm)} of tape between layers"
  } else {
    ""
  }

  ripple = ripple_text(need, material.loss, found.ripples.largest_mt())
  cold_milliohms = coil.conductor(need, 20.0).dc_ohms(coil.length_m) * 1e3

  var rows: List<List<Text>> = [
    ["Turns", "{packed.turns}"],
    ["Wire", "{coil.wire.name}, {figure(coil.length_m)} m plus leads"],
    ["Layers", "{layers_text(packed)}{tape}"],
    ["Depth", "{mm(packed.depth_mm)} of the window's {mm(core.window.depth_mm)}"],
    ["Air gap", gap_text(found.gap_mm) + if bill.is_stocked { ", from stock" } else { "" }],
  ]

  rows += tolerance_rows(passed)
  rows += [
    ["Inductance", "{inductance} µH at {need.peak_a} A"],
    ["Headroom", "keeps {needed} µH {currents_text(headroom, need.peak_a)}"],
    ["Flux density", "{figure(found.peak.flux_mt)} mT at the peak, with a ripple of {ripple}"],
    ["Resistance", "{figure(cold_milliohms)} mΩ at 20 °C"],
    [
      "Losses",
      "{figure(coil.loss_w(need, celsius))} W in the copper, {figure(found.core_loss_w)} W in the core",
    ],
    ["Temperature", "{temperature} °C, under the limit of {limit} °C"],
    ["Cost", "{bill.total()} = core {bill.core} + gap {bill.gap} + wire {bill.wire}"],
  ]

  for note in passed.notes { rows.push(["Note", note_text(note)]) }

  var sheet = "Winding sheet {rank}: {core.name} ({material.name})\n"
  for line in unicode.format_table(rows, []).lines() { sheet.add("  {line}\n") }
  sheet
}

fn turns_and_gap(turns: Int, gap: Spacing) -> Text {
  gapped = if gap == 0 { "no gap" } else { "a gap of {mm(gap)}" }
  "{turns.with_noun("turn", "turns")} and {gapped}"
}

table hint_text(hint: Hint) -> Str {
  :loss_curves_miss_other_ripples => "Other designs couldn't be judged, as the loss curves don't cover their ripple."
  :magnetization_ends_too_soon    => "Other designs couldn't be judged, as the magnetization curve ends too soon."
  :might_pass_with_more_points    => "It might pass with more points on the magnetization curve."
  :would_pass_without_tolerances  => "It would pass without its tolerances."
}

fn rejection(need: Requirement, rejected: Rejected) -> Text {
  (core, material) = (rejected.candidate.core, rejected.candidate.material)
  var lines: List<Text> = match rejected.reason {
    :no_wire_fits => ["Every wire is too thick for its window."]
    :frequency_not_measured => ["The material's loss curves don't cover {need.frequency_khz} kHz."]
    :one_turn_leaves_curve => [
      "Even one turn at {need.peak_a} A takes it to the magnetization curve's last stretch, or past it.",
    ]
    :too_little_inductance(strongest, limit) => {
      (most, needed) = inductances(need, strongest.peak)
      [
        "It gives at most {most} µH at {need.peak_a} A, and {needed} µH is needed.",
        "That's with {turns_and_gap(strongest.turns, strongest.gap.mm)}.",
        match limit {
          :window(turns) => "Its window holds at most {turns.with_noun("turn", "turns")}."
          :curve(turns) => "More than {turns.with_noun("turn", "turns")} would take it to the magnetization curve's last stretch, or past it."
        },
      ]
    }
    :amplitude_not_measured(example) => {
      ripples = design.ripples_of(need, rejected.candidate, example.gap.mm, example.turns)
      amplitude = design.uncovered_mt(need, rejected.candidate, ripples)
        else panic("the search couldn't judge this design")
      [
        "The material's loss curves don't cover the ripple of any design with enough inductance.",
        "With {turns_and_gap(example.turns, example.gap.mm)}, that's {ripple_text(need, material.loss, amplitude)} at {need.frequency_khz} kHz.",
      ]
    }
    :too_hot(coolest, _) => {
      limit = need.max_temperature_c
      (made, shed) = apart(coolest.loss_w(need, limit), design.cooling_w(need, core, limit))
      [
        "It overheats. At {limit} °C its coolest design makes {made} W, and it can shed {shed} W.",
        "That's with {turns_and_gap(coolest.coil.winding.turns, coolest.gap_mm)}, in the wire {coolest.coil.wire.name}.",
        "The copper makes {figure(coolest.coil.loss_w(need, limit))} W of it, and the core {figure(coolest.core_loss_w)} W.",
      ]
    }
  }

  for hint in rejected.hints { lines.push(hint_text(hint)) }
  "Rejected: {core.name} ({material.name})\n  {lines.join("\n  ")}\n"
}
