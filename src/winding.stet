// Packs round wire into a rectangular window. Each layer lies squarely on the one below, with
// tape between them, and is filled before the next is begun.
part proofs/winding

import json { Json }
import math { pi }
import ./units { Length, Millimeters, Spacing, meters }

// The space that the bobbin leaves for wire.
pub data Window is Json {
  length_mm: Length,     // along a layer
  depth_mm: Length,      // across the layers
  perimeter_mm: Length,  // around the bare bobbin
}

// The largest window holds 10^14 turns of the thinnest wire, so a search never reaches this limit.
pub const max_turns = 1_000_000_000_000_000

pub type Turns = Int where 1 <= it <= max_turns

pub data Winding {
  turns: Turns,
  layers: Int,
  turns_per_layer: Int,  // in every layer but the last
  last_layer_turns: Int,
  depth_mm: Millimeters,
}

// Says that the layers hold exactly the winding's turns, and lie inside the window.
pub spec fn fits(winding: Winding, window: Window, diameter: Length, tape: Spacing) -> Bool {
  winding.layers >= 1
    and 1 <= winding.last_layer_turns <= winding.turns_per_layer
    and (winding.layers - 1) * winding.turns_per_layer + winding.last_layer_turns == winding.turns
    and winding.turns_per_layer * diameter.units <= window.length_mm.units
    and winding.depth_mm.units
      == winding.layers * diameter.units + (winding.layers - 1) * tape.units
    and winding.depth_mm <= window.depth_mm
}

// Returns none if the turns don't fit. `diameter` includes the wire's insulation.
pub fn pack(turns: Turns, window: Window, diameter: Length, tape: Spacing) -> Winding? {
  claim if result is some(winding) {
    winding.turns == turns and fits(winding, window, diameter, tape)
  }

  // It only gives up if there's no way to fit them.
  claim if result is none {
    every other: Winding {
      not (other.turns == turns and fits(other, window, diameter, tape))
    }
  }

  room_in_layer = window.length_mm.units / diameter.units
  pitch = diameter.units + tape.units
  room_for_layers = (window.depth_mm.units + tape.units) / pitch
  if turns > room_in_layer * room_for_layers { return none }

  turns_per_layer = min(turns, room_in_layer)
  full_layers = (turns - 1) / turns_per_layer
  Winding {
    turns,
    layers: full_layers + 1,
    turns_per_layer,
    last_layer_turns: turns - full_layers * turns_per_layer,
    depth_mm: Millimeters.units(full_layers * pitch + diameter.units),
  }
}

// Adds up, for all turns, the number of layers that lie under each.
fn layers_under(turns_per_layer: Int, full_layers: Int, last_layer_turns: Int) -> F64 {
  full = F64(full_layers)
  F64(turns_per_layer) * full * (full - 1.0) / 2.0 + F64(last_layer_turns) * full
}

// Returns the length of wire in meters, without leads. Whatever the bobbin's shape, a turn that
// lies some height above it is longer than its perimeter by 2π times that height.
pub fn Winding.wire_length(self, window: Window, diameter: Length, tape: Spacing) -> F64 {
  first_turn = meters(window.perimeter_mm) + pi * meters(diameter)
  growth_per_layer = 2.0 * pi * (meters(diameter) + meters(tape))
  under = layers_under(@turns_per_layer, @layers - 1, @last_layer_turns)
  F64(@turns) * first_turn + under * growth_per_layer
}
