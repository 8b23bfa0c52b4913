// What the search answers for one core.
import ./design { Design }
import ./flux { Flux }
import ./problem { Sheet }

pub type Verdict =
  // `is_data_short` says that a cheaper design might have worked, if the loss curves had covered
  // it.
  | usable(sheet: Sheet, is_data_short: Bool)
  | rejected(Reason)

// A reason is about the design that came closest to working.
pub type Reason =
  | no_wire_fits
  | frequency_not_measured
  | one_turn_leaves_curve
  | too_little_inductance(strongest: Flux, limit: TurnLimit)
  | amplitude_not_measured(example: Flux)
  // `is_data_short` says that another design might have worked, if the loss curves had covered it.
  | too_hot(coolest: Design, is_data_short: Bool)

// What ruled out any more than so many turns.
pub type TurnLimit = window(Int) | curve(Int)
