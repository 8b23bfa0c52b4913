// The rule for a winding whose wire costs more than `max_wire_cost`, and so can't be counted.
//
// Trying such a winding refuses the whole job, unless its core has stock and already has a design.
// Stock can take the search on to more turns, and that mustn't cost the core its sheet.
//
// So the windings that are tried decide which jobs are refused. On a core where one may be too
// costly, the search has to go a turn at a time, and can't take runs.
import math { pi }
import ./cost { WireCost, max_wire_cost }
import ./design { Coil }
import ./job { Core, Wire }
import ./units { Money, meters }
import ./winding { Window }

// Returns the cost of a coil that the search tries. If it's too costly, this fails to refuse the
// job, or returns none to have the coil left out.
pub fn count(coil: Coil, core: Core, has_design: Bool) -> WireCost? {
  cost.of_wire(coil) catch e {
    if has_design and not core.gap.stock_mm.is_empty() { return none }
    fail e
  }
}

const units_per_one = F64(Money(1).units)

// Overestimates the cost of filling the window, as if every turn lay at its very top.
fn full_window_cost(wire: Wire, window: Window) -> F64 {
  turns = meters(window.length_mm) * meters(window.depth_mm) / meters(wire.outer_mm).powi(2)
  longest_turn_m = meters(window.perimeter_mm) + 2.0 * pi * meters(window.depth_mm)
  turns * longest_turn_m * F64(wire.price_per_m.units) / units_per_one
}

// The estimate is held to a tenth of the limit, which is far more room than its rounding needs.
const safe_cost = F64(max_wire_cost.units) / units_per_one / 10.0

// Returns false only if no winding of these wires that fits the window is too costly.
pub fn is_possible(wires: [Wire], window: Window) -> Bool {
  wires.any(wire => full_window_cost(wire, window) >= safe_cost)
}
