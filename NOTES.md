# Notes

## Open questions about the spec
- **Which inductance?** It's taken to be the incremental one, the slope of flux against current at
  the peak, which is what an LCR meter reads under bias. Flux divided by current would pass cores
  that are already deep in saturation.
- **What about a ripple too small for the loss curve?** Curves are never extended, even downward, so
  such a design can't pass. The user can add the point `[0, 0]` to cover it.
- **Which shapes?** The window is taken to be a rectangle, as on the bobbin of an E, ETD, PQ, RM or
  pot core, and the wire to be one solid round copper strand. Toroids, foil and litz aren't modeled.
- **Should there be a margin for tolerances?** The spec gives none, so none is added. The cheapest
  design is usually close to a limit, so the user has to put any margin into the requirement.

## Rules that must always hold
1. The winding on my sheet fits the core's window, in whole turns and whole layers.
2. A core that passes has the inductance that I asked for at my peak current.
3. A core that passes stays under my temperature limit.
4. No core passes on a value from beyond the ends of a material's curves.
5. No core is rejected if some turns, wire and gap would make it work, and its sheet is the cheapest.
6. Every core that I entered gets a sheet or a reason, and those that pass are listed cheapest first.
