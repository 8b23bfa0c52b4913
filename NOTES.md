# Notes

## Rules that must always hold
1. The winding on my sheet fits the core's window, in whole turns and whole layers.
2. A core that passes has the inductance that I asked for at my peak current. Every part within its
   tolerances has at least the sheet's, within its curve's data and apart from rounding.
3. A core that passes stays under my temperature limit, as a nominal, a low and a high part.
4. No core passes on a value from beyond the ends of a material's curves.
5. No core is rejected if some turns, wire and gap would pass with its tolerances, and with the
   inductance that README.md's rule credits them with. Its sheet is the cheapest.
6. Every core that I entered gets a sheet or a reason, and those that pass are listed cheapest first.
7. On a magnetization curve that never steepens, leaving points out never raises the inductance
   that's credited to a winding, apart from rounding.
8. Tolerances never turn a rejection into a pass or make a sheet cheaper, and tolerances of 0 change
   nothing in the report.
9. A sheet says "from stock" exactly when its gap is one that I listed, and I'm never charged for
   that gap.
10. Stock never changes which cores pass, and an empty list of it changes nothing in the report.
11. An inductance, peak or ripple that's exactly on a limit is judged as on it, and a figure that misses
    its limit never prints as equal to it. In every rule here, a figure within README.md's allowance
    counts as on its limit.
12. A sheet warns of saturation exactly when it keeps under a tenth of its unbiased inductance.

## Other rules
- Inductance is incremental: the slope of flux against current, as an LCR meter reads it under bias.
- Only the peak is judged. A core can pass with too little inductance at smaller currents, and "only
  from" on its sheet is the warning.
- The search has no time limit, though a window of meters with wire of a micrometer would in effect
  never finish.
- A window is a rectangle, and a wire is one solid round copper strand.
- No margin is added for the ripple's harmonics, or for any tolerance but the two that I can enter.
- Each layer lies squarely on the one below, and is filled before the next. Wires never nest.
- Of designs that cost the same, the sheet has one with a stocked gap if there is one, even over one
  with no gap. After that it has the least loss at the temperature limit, the fewest turns, the
  smallest gap, and the wire that was entered first.
- Cores that cost the same, and rejected cores, stay in the order they were entered.
- Wire is charged by the whole millimeter, without leads, and rounded up to four decimal places.
- A peak that's exactly on a point of the magnetization curve belongs to the stretch after it, so one
  on the last point but one counts as beyond the data.
- A loss curve's end points count as data. Between two frequencies, both curves have to cover the
  amplitude. From a point `[0, 0]` to the next, loss is a straight line on plain axes.
- Loss curves aren't extended even downward. A sheet gets a Note after its Cost if a strictly cheaper
  design fits, has the inductance and stays cool on its copper loss alone, but has a ripple that's too
  small or too large for them. That design's gap is free too, if it's stocked. The Note changes no
  design, rank or exit code.
- The Note about saturation comes straight after Cost, before any other. Its figure is written as the
  Unbiased row's is, even on a sheet that has no such row.
- A reason about the loss curves quotes the first ripple that they don't cover, of the nominal, low and
  high parts in that order. It has enough digits to differ from each curve's end that it missed.
- A steady current has no core loss, and needs no loss curves.
- The ripple may reverse the current, but can't be more than twice the peak.
- `max_mm` plus its tolerance has to be shorter than both the window's length and the magnetic path,
  even if `max_mm` is 0 or is never tried. It's only tried if it falls on a step.
- A real gap may be outside `min_mm` to `max_mm`, which only limit the nominal one. The nominal gap
  sets the price, even if the narrowest is 0.
- A sheet with no gap, in a material with no tolerance, has no rows about tolerances. A sheet gives
  the permeability's tolerance as it was entered, without rounding.
- A core whose loss curves miss the frequency is rejected for that alone. Any other reason is about
  the design that got furthest, through fit, inductance, loss data and heat in that order.
- A reason adds that the magnetization curve ends too soon if some design whose high part peaks on its
  last stretch, or past it, fits, stays cool on its copper loss alone, and has the inductance as a low
  part by that stretch's own slope.
- A reason for too little inductance or for heat adds "It might pass with more points on the
  magnetization curve." if the core would pass, tolerances included, with each stretch before the last
  giving its own slope's inductance.
- Any reason ends with "It would pass without its tolerances." if the core would pass with both at 0.
- One mistake, such as an unknown field, a repeated name or an empty list of cores, wires or
  materials, refuses the whole job. So does a winding whose wire would cost more than 10^14, even if
  another wire would do, or if it's only tried to see whether more points or no tolerances would help.
  But once a core with stock has a design, such a wire is just left out, so stock never causes that.
- Names are compared exactly, so two that differ only in case or by a space are different names.
- Lengths are 0.001 to 10,000 mm with up to six decimal places, prices are up to 10^9 with four,
  temperatures are -200 to 1,000 °C, and other numbers are 10^-9 to 10^9. Gaps, tape, prices, the
  ripple and points of curves can be 0. A gap's tolerance has a gap's range, and a permeability's is
  any number from 0 to 90.
- Figures have four significant digits, or more where they'd otherwise look equal to their limit.
