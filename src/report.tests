import ./job { Gaps }
import ./printed { lines_of, reason_for }
import ./samples

test "a sheet with one layer and no gap mentions neither tape nor a gap" {
  var entered = samples.job_with(["ETD34"])
  entered.requirement = Requirement { ..entered.requirement, peak_a: 0.1, ripple_a: 0.0 }
  entered.candidates[0].core.gap = Gaps { min_mm: 0, max_mm: 0 }
  samples.set_magnetization(edit entered.candidates[0], [(0.0, 0.0), (25.0, 110.0), (50.0, 220.0)])
  lines = lines_of(entered)
  expect lines.has("Layers 1 of 7 turns") and lines.has("Air gap none")
  expect lines.has(
    "Headroom keeps 220 µH up to 0.2807 A, where the magnetization curve's last stretch begins"
  )
}

test "the headroom doesn't include smaller currents that have too little inductance" {
  // B was read to the nearest mT, so the saturated end of this curve is a staircase. By hand, 48
  // turns have 113.9 µH on the first of its two steps, from 1.965 A to 2.006 A, and are credited
  // with none on either side.
  var entered = samples.job_with(["ETD34"])
  entered.requirement = Requirement {
    ..entered.requirement,
    inductance_uh: 110.0,
    peak_a: 2.0,
    ripple_a: 0.0,
  }

  entered.candidates[0].core.gap = Gaps { min_mm: 0, max_mm: 0 }
  samples.set_magnetization(edit entered.candidates[0], [
    (0.0, 0.0),
    (100.0, 388.0),
    (1200.0, 388.0),
    (1225.0, 389.0),
    (1250.0, 390.0),
    (1400.0, 390.0),
  ])
  lines = lines_of(entered)
  expect lines.has("Turns 48") and lines.has("Inductance 113.9 µH at 2 A")
  expect lines.first_where(line => line.starts_with("Headroom"))
    == "Headroom keeps 110 µH only from 1.965 A up to 2.006 A"
}

test "on steel's curve, the headroom starts by a stretch's own slope and ends by the next one's" {
  var entered = samples.job_with(["E35 powder"])
  entered.requirement = Requirement {
    ..entered.requirement,
    inductance_uh: 1000.0,
    peak_a: 1.0,
    ripple_a: 0.0,
  }

  samples.set_magnetization(edit entered.candidates[0], [
    (0.0, 0.0),
    (40.0, 40.0),
    (80.0, 200.0),
    (140.0, 700.0),
    (200.0, 1300.0),
    (400.0, 1500.0),
    (2000.0, 1700.0),
  ])
  lines = lines_of(entered)
  expect lines[3] == "1 E35 powder 0.9218 10 0.63 mm none 1021 40.53"
  expect lines.has("Headroom keeps 1000 µH only from 0.592 A up to 1.036 A")
  expect lines.has("Flux density 659.5 mT at the peak, with a ripple of ±0 mT")
}

test "a window that's too shallow" {
  var entered = samples.job_with(["ETD34"])
  entered.candidates[0].core.window.depth_mm = 0.5
  expect reason_for(entered) == "Every wire is too thick for its window."
}

test "a current beyond the magnetization curve" {
  var entered = samples.job_with(["ETD34"])
  entered.requirement.peak_a = 1000.0
  expect reason_for(entered)
    == "Even one turn at 1000 A takes it to the magnetization curve's last stretch, or past it."
}

test "a core that saturates for want of a gap" {
  var entered = samples.job_with(["ETD34"])
  entered.candidates[0].core.gap = Gaps { min_mm: 0, max_mm: 0 }
  expect reason_for(entered)
    == "It gives at most 1.73 µH at 5 A, and 220 µH is needed. That's with 1 turn and no gap. "
      + "More than 7 turns would take it to the magnetization curve's last stretch, or past it."
}

test "a ripple beyond the loss curves" {
  var entered = samples.job_with(["ETD34"])
  samples.set_loss_points(edit entered.candidates[0], [(100.0, 50.0), (200.0, 400.0)])
  expect reason_for(entered)
    == "The material's loss curves don't cover the ripple of any design with enough inductance. "
      + "With 44 turns and a gap of 1.25 mm, that's ±36.14 mT at 100 kHz."
}
