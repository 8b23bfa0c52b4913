// Why a search can stop adding turns: more of them never fit better, and never take less wire.
part of winding

// If some turns fit, so do fewer of them, in any wire that's no thicker.
pub proof fn less_fits_too(
  many: Winding,
  window: Window,
  thick: Length,
  tape: Spacing,
  turns: Turns,
  thin: Length,
) {
  require fits(many, window, thick, tape), turns <= many.turns, thin <= thick
  claim pack(turns, window, thin, tape) is not none

  prove many.turns_per_layer * thin.units <= window.length_mm.units
  prove many.layers * (thin.units + tape.units) <= window.depth_mm.units + tape.units
}

// In these lemmas, a winding is given as its full layers and the turns in its last one.
proof fn longer_layers_lie_higher(width: Int, few: (Int, Int), many: (Int, Int)) {
  require 1 <= few.0 <= many.0 <= 10_000_000, 1 <= few.1 <= many.1 <= width <= 10_000_000
  claim 0.0 <= layers_under(width, few.0, few.1) <= layers_under(width, many.0, many.1) <= 1e21

  spec (across, low, high) = (F64(width), F64(few.0), F64(many.0))
  prove 1.0 <= low <= high <= 2e7
  prove 0.0 <= across * low <= across * high <= 2e14
  prove 0.0 <= low - 1.0 <= high - 1.0
  prove 0.0 <= across * low * (low - 1.0) / 2.0 <= across * high * (high - 1.0) / 2.0 <= 6e20
  prove 0.0 <= F64(few.1) * low <= F64(many.1) * high <= 2e14
}

// The first turn of a new layer adds more than rounding can take away.
proof fn next_layer_lies_higher(width: Int, full: Int) {
  require 1 <= width <= 10_000_000, 0 <= full <= 10_000_000
  claim layers_under(width, full, width) <= layers_under(width, full + 1, 1)
}

proof fn first_layer_lies_on_bobbin(width: Int, turns: Int) {
  require 1 <= turns <= width <= 10_000_000
  claim layers_under(width, 0, turns) == 0.0
}

proof fn more_turns_lie_higher(width: Int, few: (Int, Int), many: (Int, Int)) {
  require 0 <= few.0 <= many.0 <= 10_000_000, few.0 < many.0 or few.1 <= many.1
  require 1 <= few.1 <= width, 1 <= many.1 <= width, width <= 10_000_000
  claim 0.0 <= layers_under(width, few.0, few.1) <= layers_under(width, many.0, many.1) <= 1e21

  if few.0 == 0 {
    first_layer_lies_on_bobbin(width, few.1)
    first_layer_lies_on_bobbin(width, many.1)
    if many.0 > 0 { longer_layers_lie_higher(width, many, many) }
  } else if few.0 == many.0 {
    longer_layers_lie_higher(width, few, many)
  } else {
    longer_layers_lie_higher(width, few, (few.0, width))
    next_layer_lies_higher(width, few.0)
    longer_layers_lie_higher(width, (few.0 + 1, 1), many)
  }
}

pub proof fn more_turns_take_more_wire(
  few: Winding,
  many: Winding,
  window: Window,
  diameter: Length,
  tape: Spacing,
) {
  require few.turns <= many.turns
  require pack(few.turns, window, diameter, tape) == few,
    pack(many.turns, window, diameter, tape) == many
  claim 1 <= few.layers <= many.layers <= 10_000_000
  claim 0.0
    <= few.wire_length(window, diameter, tape)
    <= many.wire_length(window, diameter, tape)
    <= 1e24

  prove many.turns_per_layer <= 10_000_000 and many.layers <= 10_000_000
  prove few.turns_per_layer <= many.turns_per_layer
  prove few.layers == 1 or few.turns_per_layer == many.turns_per_layer
  prove few.layers <= many.layers
  prove few.layers < many.layers or few.last_layer_turns <= many.last_layer_turns

  first_layer_lies_on_bobbin(few.turns_per_layer, few.last_layer_turns)
  first_layer_lies_on_bobbin(many.turns_per_layer, few.last_layer_turns)
  more_turns_lie_higher(
    many.turns_per_layer,
    (few.layers - 1, few.last_layer_turns),
    (many.layers - 1, many.last_layer_turns),
  )

  spec low = layers_under(few.turns_per_layer, few.layers - 1, few.last_layer_turns)
  spec high = layers_under(many.turns_per_layer, many.layers - 1, many.last_layer_turns)
  spec first_turn = meters(window.perimeter_mm) + pi * meters(diameter)
  spec growth = 2.0 * pi * (meters(diameter) + meters(tape))
  prove 0.0 <= low <= high <= 1e21
  prove 0.0 <= first_turn <= 50.0
  prove 0.0 <= growth <= 200.0
  prove 0.0 <= F64(few.turns) <= F64(many.turns) <= 2e15
  prove 0.0 <= F64(few.turns) * first_turn <= F64(many.turns) * first_turn <= 1e18
  prove 0.0 <= low * growth <= high * growth <= 5e23
  prove 0.0 <= F64(few.turns) * first_turn + low * growth
  prove F64(few.turns) * first_turn + low * growth <= F64(many.turns) * first_turn + high * growth
  prove F64(many.turns) * first_turn + high * growth <= 1e24
  prove identical(
    few.wire_length(window, diameter, tape),
    F64(few.turns) * first_turn + low * growth,
  )
  prove identical(
    many.wire_length(window, diameter, tape),
    F64(many.turns) * first_turn + high * growth,
  )
}
