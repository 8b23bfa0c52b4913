# Notes

## Rules that must always hold
1. The winding on my sheet fits the core's window, in whole turns and whole layers.
2. A core that passes has the inductance that I asked for at my peak current. Every part within its
   tolerances has at least the sheet's, within its curve's data and apart from rounding.
3. A core that passes stays under my temperature limit, as a nominal, a low and a high part.
4. No core passes on a value from beyond the ends of a material's curves.
5. No core is rejected if some turns, wire and gap would pass with its tolerances, and with the
   inductance that README.md's rule credits them with. Its sheet is the cheapest.
6. Every core that I entered gets a sheet or a reason, and those that pass are listed cheapest first.
7. On a magnetization curve that never steepens, leaving points out never raises the inductance
   that's credited to a winding, apart from rounding.
8. Tolerances never turn a rejection into a pass or make a sheet cheaper, and stock never changes
   which cores pass. Tolerances of 0, or an empty list of stock, give the same report as none.
9. A sheet says "from stock" exactly when its gap is one that I listed, and I'm never charged for
   that gap.
10. An inductance, peak or ripple that's exactly on a limit is judged as on it, and a figure that misses
    its limit never prints as equal to it. In every rule here, a figure within README.md's allowance
    counts as on its limit.
11. A sheet warns of saturation exactly when it keeps under a tenth of its unbiased inductance.

## Other rules
These are the ones that neither SPEC.md nor README.md gives.

- **Ranges.** Lengths are 0.001 to 10,000 mm with up to six decimal places, prices are up to 10^9 with
  four, temperatures are -200 to 1,000 °C, and other numbers are 10^-9 to 10^9. Gaps and their
  tolerances, tape, prices, the ripple and points of curves can be 0. The ripple may reverse the
  current, but can't be more than twice the peak.
- **Mistakes.** One mistake, such as an unknown field, a repeated name or an empty list of cores, wires
  or materials, refuses the whole job. Names that differ only in case or by a space are different.
- **Too costly a wire.** A winding whose wire would cost more than 10^14 refuses the job once it's
  tried, even if another wire would do, or if it's only tried for a hint. But once a core with stock has
  a design, such a wire is just left out.
- **Gaps.** `max_mm` is only tried if it falls on a step. README.md's limit on it and its tolerance holds
  even if it's 0 or is never tried. A real gap may be outside `min_mm` to `max_mm`, which only limit the
  nominal one. The nominal gap sets the price, even if the narrowest is 0.
- **The winding.** A window is a rectangle, and a wire is one solid round copper strand. Each layer lies
  squarely on the one below, so wires never nest. Wire is charged by the whole millimeter, without
  leads, and rounded up to four decimal places.
- **Inductance** is incremental: the slope of flux against current, as an LCR meter reads it under bias.
  A peak that's exactly on a point of the magnetization curve belongs to the stretch after it, so one
  on the last point but one counts as beyond the data.
- **Loss curves.** Their end points count as data. From a point `[0, 0]` to the next, loss is a straight
  line on plain axes. A steady current has no core loss, and needs no loss curves.
- **Ties.** Of designs that cost the same, a stocked gap wins even over no gap. After that the sheet has
  the least loss at the temperature limit, the fewest turns, the smallest gap, and the wire that was
  entered first. Cores that cost the same, and rejected cores, stay in the order they were entered.
- **Reasons.** A core whose loss curves miss the frequency is rejected for that alone. Any other reason
  is about the design that got furthest, through fit, inductance, loss data and heat in that order. One
  about the ripple quotes the first that isn't covered, of the nominal, low and high parts in that order.
- **Notes and hints** change no design, rank or exit code. A design *couldn't be judged* if it fits, has
  the inductance and stays cool on its copper loss alone, but is off one of the material's curves.
  - After its Cost, a sheet has the Note about saturation, and then the one about a strictly cheaper
    design that's off the loss curves. That design's gap is free too, if it's stocked.
  - After a reason come the hints about the loss curves, the magnetization curve's end, more points and
    tolerances, in that order. Only a reason about heat gets the first.
  - The second is for a design whose high part peaks on the last stretch or past it, and whose low part
    has the inductance by that stretch's own slope. It isn't added to a reason about the frequency, or
    to one that says that even one turn goes that far.
  - The core has to pass with its tolerances to get the third.
- **Figures** have four significant digits, or more where they'd otherwise look equal to their limit.
  For a quoted ripple, that's each loss curve's end that it missed. The Note about saturation writes its
  figure as the Unbiased row does. A permeability's tolerance is given as it was entered, and a gap's is
  never named on a sheet that has no gap.
