// What the search answers for one core.
import ./design { Design }
import ./flux { Flux }
import ./problem { Sheet }

// A design is unjudged if it has the inductance and stays cool on its copper loss alone, but the
// loss curves don't cover its ripple.
pub type Verdict = usable(sheet: Sheet, has_cheaper_unjudged: Bool) | rejected(Reason)

// A reason is about the design that came closest to working.
pub type Reason =
  | no_wire_fits
  | frequency_not_measured
  | one_turn_leaves_curve
  | too_little_inductance(strongest: Flux, limit: TurnLimit)
  | amplitude_not_measured(example: Flux)
  | too_hot(coolest: Design, has_unjudged: Bool)

// What ruled out any more than so many turns.
pub type TurnLimit = window(Int) | curve(Int)
