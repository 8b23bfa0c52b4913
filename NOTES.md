# Notes

## Open questions about the spec
- **Which inductance?** It's taken to be the incremental one, the slope of flux against current at
  the peak, which is what an LCR meter reads under bias. Flux divided by current would pass cores
  that are already deep in saturation.
- **What about a ripple too small for the loss curve?** Curves are never extended, even downward, so
  such a design can't pass. The user can add the point `[0, 0]` to cover it.
- **Which shapes?** The window is taken to be a rectangle, as on the bobbin of an E, ETD, PQ, RM or
  pot core, and the wire to be one solid round copper strand. Toroids, foil and litz aren't modeled.
- **Should there be a margin for tolerances?** The spec gives none, so none is added. The cheapest
  design is usually close to a limit, so the user has to put any margin into the requirement.

## Rules that must always hold
1. The winding on my sheet fits the core's window, in whole turns and whole layers.
2. A core that passes has the inductance that I asked for at my peak current.
3. A core that passes stays under my temperature limit.
4. No core passes on a value from beyond the ends of a material's curves.
5. No core is rejected if some turns, wire and gap would make it work, and its sheet is the cheapest.
6. Every core that I entered gets a sheet or a reason, and those that pass are listed cheapest first.

## Other rules
- Each layer lies squarely on the one below, and is filled before the next. Wires never nest.
- Of designs that cost the same, the sheet has the one with the least loss at the temperature limit.
  After that it has the fewest turns, the smallest gap, and the wire that was entered first.
- Cores that cost the same, and rejected cores, stay in the order they were entered.
- Wire is charged by the whole millimeter, without leads, and rounded up to four decimal places.
- A peak that's exactly on a point of the magnetization curve gets the slope after that point, so one
  on the last point counts as beyond the data.
- A loss curve's end points count as data. Between two frequencies, both curves have to cover the
  amplitude. From a point `[0, 0]` to the next, loss is a straight line on plain axes.
- A steady current has no core loss, and needs no loss curves.
- The ripple may reverse the current, but can't be more than twice the peak.
- A gap has to be shorter than both the window's length and the magnetic path. `max_mm` is only tried
  if it falls on a step.
- A core whose loss curves miss the frequency is rejected for that alone. Any other reason is about
  the design that got furthest, through fit, inductance, loss data and heat in that order.
- A reason adds that the magnetization curve ends too soon if some design past its end fits, stays
  cool on its copper loss alone, and still has the inductance on the curve's last stretch.
- One mistake, such as an unknown field, a repeated name or an empty list of cores, wires or
  materials, refuses the whole job. So does a winding whose wire would cost more than 10^14.
- Lengths are 0.001 to 10,000 mm with up to six decimal places, prices are up to 10^9 with four,
  temperatures are -200 to 1,000 °C, and other numbers are 10^-9 to 10^9. Gaps, tape, prices, the
  ripple and points of curves can be 0.
- Figures have four significant digits, or more where they'd otherwise look equal to their limit.
