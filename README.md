# corecheck

When an inductor's core goes out of stock, corecheck tells you which substitutes will really work. You
give it the inductance and current that you need, some candidate cores and the wires that you have. For
each core, it finds the cheapest turns, wire and air gap that fit the window, keep the inductance at
peak current and stay under your temperature limit. It ranks the cores by cost, and gives each one a
winding sheet or a reason for rejection.

## An example
This job asks whether either of two ferrite cores can give 220 µH at 5 A. Its data is only
illustrative. Paste it into a shell at the top of this project:

```sh
stet build
tmp/main - <<'END'
{
  "requirement": {
    "inductance_uh": 220, "peak_a": 5, "ripple_a": 1.2, "frequency_khz": 100,
    "ambient_c": 40, "max_temperature_c": 100, "cooling_w_per_m2_k": 12
  },
  "materials": [{
    "name": "ferrite",
    "magnetization": [[0, 0], [25, 110], [50, 210], [75, 275], [100, 310], [150, 340], [250, 362]],
    "loss": [{ "frequency_khz": 100, "points": [[0, 0], [25, 1.4], [50, 9.2], [100, 60]] }]
  }],
  "wires": [
    { "name": "0.63 mm", "copper_mm": 0.63, "outer_mm": 0.704, "price_per_m": 0.045 },
    { "name": "0.80 mm", "copper_mm": 0.8, "outer_mm": 0.884, "price_per_m": 0.07 }
  ],
  "cores": [
    { "name": "ETD29", "material": "ferrite", "price": 1.1,
      "area_mm2": 76, "path_mm": 70.4, "surface_mm2": 3800,
      "window": { "length_mm": 19.4, "depth_mm": 4.9, "perimeter_mm": 37.1 },
      "gap": { "min_mm": 0.1, "max_mm": 2.5, "step_mm": 0.05, "price": 0.15 } },
    { "name": "E16", "material": "ferrite", "price": 0.3,
      "area_mm2": 20.1, "path_mm": 37.6, "surface_mm2": 1000,
      "window": { "length_mm": 10, "depth_mm": 2.3, "perimeter_mm": 24.4 },
      "gap": { "min_mm": 0.1, "max_mm": 1.5, "step_mm": 0.05, "price": 0.15 } }
  ]
}
END
```

The larger core passes and gets a winding sheet, and the smaller one is told why it doesn't:

```text
1 of 2 cores can give 220 µH at 5 A and stay under 100 °C.

Rank  Core     Cost  Turns  Wire     Gap        µH     °C
   1  ETD29  1.4148     53  0.80 mm  1.7 mm  222.9  88.81

Winding sheet 1: ETD29 (ferrite)
  Turns         53
  Wire          0.80 mm, 2.352 m plus leads
  Layers        3 (2 of 21 turns, then 1 of 11)
  Depth         2.652 mm of the window's 4.9 mm
  Air gap       1.7 mm
  Inductance    222.9 µH at 5 A
  Headroom      keeps 220 µH up to 5.048 A
  Flux density  307.2 mT at the peak, with a ripple of ±36.23 mT
  Resistance    80.68 mΩ at 20 °C
  Losses        2.205 W in the copper, 0.02052 W in the core
  Temperature   88.81 °C, under the limit of 100 °C
  Cost          1.4148 = core 1.1000 + gap 0.1500 + wire 0.1648

Rejected: E16 (ferrite)
  It gives at most 45.8 µH at 5 A, and 220 µH is needed.
  That's with 40 turns and a gap of 1.5 mm.
  Its window holds at most 42 turns.
```

To read a job from a file, give its name in place of `-`, as in `tmp/main examples/buck.json`.
[That job](examples/buck.json) has five cores in two materials, and gives [this report](examples/buck.txt).

The exit code is 0 if some core passes, 1 if none does, 2 if the job can't be read or is invalid, and 3
if output was lost. If a pipe's reader leaves early, as `head` may, the program ends quietly with 141.

Nothing here has been compared with a real inductor, so leave a margin, and measure a sample before you
order. [How sure it is](#how-sure-it-is) says which promises are proved and which are only tested.

## The job
A job is a JSON object with `requirement`, and the lists `materials`, `wires` and `cores`. Each item
of a list has its own `name`. Prices are in any one currency.

| In | Field | Meaning |
|-|-|-|
| requirement | `inductance_uh`, `peak_a` | The least inductance, and the current at which it's needed |
| | `ripple_a`, `frequency_khz` | The triangular ripple, peak to peak, or 0 for a steady current |
| | `ambient_c`, `max_temperature_c` | The air's temperature, and the part's limit |
| | `cooling_w_per_m2_k` | Heat given off per area and degree: about 10 to 15 in still air |
| | `layer_tape_mm` | Optional: insulation between layers |
| material | `magnetization` | At least three points `[H in A/m, B in mT]`, rising from `[0, 0]` |
| | `loss` | Curves by rising `frequency_khz`, with `points` of `[B in mT, kW/m³]`. B is half the swing |
| | `tolerance_percent` | Optional: how far the permeability may be off, from 0 (the default) to 90 |
| wire | `copper_mm`, `outer_mm` | The diameter, bare and insulated |
| | `price_per_m` | The price of a meter |
| core | `material`, `price` | A material's name, and the price of the set with its bobbin |
| | `area_mm2`, `path_mm` | The effective area and magnetic path length |
| | `surface_mm2` | The wound part's cooling surface |
| | `window` | The bobbin's free `length_mm` along a layer and `depth_mm` across layers, and the `perimeter_mm` around it when bare |
| | `gap` | Optional: the total gap, from `min_mm` to `max_mm` by `step_mm` (0.01), a `price` (0) for any gap but 0 that isn't in stock, a `tolerance_mm` (0), and `stock_mm`, a list of the gaps in stock (empty) |

## The physics
- **Flux.** The core is in series with one gap, with McLyman's fringing factor. The magnetization
  curve is straight between its points, and the part between two neighbors is a *stretch*.
- **Inductance.** The points can't settle the slope between them, so the inductance at a current is
  the lesser of what its own stretch and the next one give. The last stretch has no next one, so a
  peak there counts as beyond the data. This is safe where the real curve doesn't steepen. Where it
  does, as at the start of steel's, the figure can still be too high. Widely spaced points cost
  turns, or reject cores that would work, so enter plenty around the knee, and two beyond your peak.
  A core that's rejected for its inductance or its heat, but would pass on each stretch's own slope,
  is told that it might pass with more points.
- **Headroom.** The sheet gives the currents around the peak that have the required inductance, by
  that same rule. Only the peak is judged, so a core can pass with too little at smaller currents. Its
  sheet then says "only from".
- **Saturation.** If the nominal part's unbiased inductance, by the first stretch's own slope, is more
  than ten times the sheet's, a note says that the core may be saturated. It changes no design, rank or
  exit code, so read the top sheet before you order.
- **Losses.** Core loss is interpolated on logarithmic axes, at the ripple's flux amplitude. Copper
  loss is for the mean current, and for the ripple at its fundamental by Dowell's formula. A design
  whose ripple is off the loss curves can't pass, even if it's too small for them. If such a design
  would be cheaper and might work, the sheet has a note. The point `[0, 0]` covers small ripples.
- **Heat.** The whole part has one temperature, at which its losses equal its cooling.
- **Limits.** So that rounding doesn't decide a design, a figure within a part in a billion of its
  limit is judged and printed as on it. That goes for an inductance against the required one or a
  tenth of the unbiased one, a peak against a point of the magnetization curve, and a ripple against the
  ends of a loss curve. Heat has no such allowance.
- **Left out:** tolerances other than the two below, ripple harmonics, eddy loss from the gap's
  fringing field, the effect of bias on core loss, and hot spots. Curves don't vary with temperature,
  so enter those for the worst one.

Two reasons for rejection can mislead you:
- **"At most 0 µH" may mean that the curve needs more digits.** A dense magnetization curve with rounded
  values has flat stretches, which give no inductance. A good core can then be rejected and told to add
  points. Enter B with more digits instead.
- **A reason can blame the loss curves for a core whose copper alone would overheat,** since a ripple
  that's off the curves is reported ahead of heat. More loss data won't make that core pass.

## Tolerances
No real core is nominal, so a sheet can be made to hold for every part that you might be sent.
[This job](examples/tolerances.json) has three of the cores in examples/buck.json, with gaps within
0.05 mm and permeability within 25%. In [its report](examples/tolerances.txt) the ETD29 needs 57
turns, up from 53.

- **The gap** is anywhere within `tolerance_mm` of the nominal one, but never below 0. A nominal gap of
  0 stays exactly 0. `max_mm` plus the tolerance has to be less than the window's length and the path.
- **The permeability** of a batch has every H of the magnetization curve divided by one factor, from
  0.75 to 1.25 for a `tolerance_percent` of 25. B and the loss curves stay as you entered them.

The *low* part has the widest gap and the lowest permeability. The *high* part has the narrowest gap
and the highest permeability, so it saturates first.

- **Inductance** at a current is the least that the low part is credited with on any stretch, from
  its own to the high part's. Every part within the tolerances has at least that. A current is beyond
  the data if it takes the high part to the last stretch.
- **Heat is judged on three parts only:** the nominal, the low and the high. The loss curves have to
  cover all three ripples, and the largest gives the core loss and the temperature. Another part, such
  as one with a narrow gap and a low permeability, can have a larger ripple and run hotter.
- **The sheet** has the high part's peak flux density, and the largest of the three ripples.
- **A rejected core** that would pass with both tolerances at 0 is told so.

If a sheet's gap or material has a tolerance, it gets three rows to order and inspect by:

    Air gap       2 mm
    Tolerances    gap 1.95 to 2.05 mm, permeability ±25%
    Unbiased      256.4 µH, from 250.5 to 262
    AL            78.9 nH, from 77.1 to 80.63

Unbiased is the inductance by the first stretch's own slope, for the nominal, low and high parts. AL is
the same per turn squared. Any other gap in the report is the nominal one.

## Stock
A gap that the supplier keeps ready ground costs nothing extra. List those in the `gap`'s `stock_mm`,
in any order. Each has to be above 0, and be one that `min_mm`, `max_mm` and `step_mm` offer.
[This job](examples/stock.json) has two of those cores, with four gaps in stock. In
[its report](examples/stock.txt) the ETD29 takes 56 turns, up from 53, to save the price of grinding:

    Air gap       2 mm, from stock
    ...
    Cost          1.2765 = core 1.1000 + gap 0.0000 + wire 0.1765

- **A sheet uses a stocked gap that works, unless another design is strictly cheaper.** That happens
  if its extra wire costs more than the gap's `price`, or than a design with no gap. To see it anyway,
  enter it as both `min_mm` and `max_mm`, and as the only one in stock.
- **If none works,** the core gets the design or the reason that it would without stock.
- A stocked gap has the core's `tolerance_mm`, like any other.

## How long it takes
An ordinary job takes well under a second. The time grows with the turns and gaps to try, so small
currents take longest. These are rough times in seconds, for 1,000 cores and 37 wires:

| Job | Without tolerances | With them |
|-|-|-|
| 220 µH at 5 A | 0.25 | 1.2 |
| The same on a magnetization curve of 3,000 points | 0.6 | 6.5 |
| 22,000 µH at 0.1 A | 0.7 | 6, or 7 if the curve goes on into saturation |
| 100,000 µH at 10 mA | 1 | 7 |
| The same with priced gaps, and loss curves from 25 mT | 3.5 | 24 |
| The same with stock as well | 6.5 | 25 |
| 100,000 µH at 10 mA with free wire | 1.6 | 8 |
| The same if every gap costs the same | 8 | 28 |

- Tolerances take from about three to twelve times as long, and about seven is usual at a small current.
  They also take one more search for each rejected core.
- Stock takes up to about twice as long, where it needs many more turns than a ground gap.
- A core that's rejected for its inductance or its heat is searched again, to see whether more points
  might help.
- Once a core has a design, only the gaps and wires that might beat it are tried. But no gaps are skipped
  on a core whose window could hold about 10^13 worth of one wire.
- If no design has both the inductance and a ripple that's on the loss curves, every winding that fits is
  tried. At 10 mA with fine wire, that takes a second or two for each core. A larger `step_mm` shortens
  it, and for a small ripple so does starting the loss curves at `[0, 0]`.
- There's no time limit, so a window of meters with wire of a micrometer would in effect never finish.

## How sure it is
What's *proved* holds for every job. What's *only tested* held on the jobs that were tried.

| Promise | How sure | Its main limit |
|-|-|-|
| The winding fits the window | **Proved** | |
| A core that passes has the inductance at peak current | **Proved** | That's by the rule under "The physics" |
| A core that passes stays under the temperature limit | **Proved** | Only the nominal, low and high parts are judged |
| No core passes on a value from beyond its curves | **Proved** | Working out the ripple's amplitude is only tested |
| No workable core is rejected, and its sheet is the cheapest | **Proved** | That's among windings packed as the program packs them |
| Every core is listed, and those that pass are cheapest first | **Proved** | |
| Tolerances never help a core, and stock never harms it | **Proved** | |
| Every part within the tolerances has the sheet's inductance | Partly proved | The rest is only tested |
| The formulas for flux, loss and cooling are coded correctly | Only tested | The proofs use these same formulas |
| Reasons, hints, notes, headroom and ties are right | Only tested | |
| The JSON is read, and the report is printed, correctly | Only tested | |
| A run finishes, and doesn't crash | Only tested | |
| A real inductor will match its sheet | **Not checked** | Measure a sample |

The proofs are about the figures that the program computes, rounding included, in runs that finish.
Where a rule compares two runs, both have to give a report. They don't show that the physics is right.
Many of the tests compare the program with a slow model, which tries every design on thousands of
random jobs, with and without tolerances and stock. The rest of this section gives each promise in full.

### Fit
**Proved.** A passing design's layers hold exactly its turns and lie inside the window. A winding is only
ruled out for its size if no such layers exist.

**Only tested.** Each layer is filled before the next is begun.

### Inductance
**Proved.** A passing design is credited with at least the required inductance at peak current, as the
lesser of what its own stretch and the next one give. Its flux density is read from its own stretch. A
peak counts as beyond the data exactly if the high part reaches the last stretch.

On a curve that never steepens, leaving points out never raises the credited inductance, with or without
tolerances. That may not cover points on one straight line, since rounding can make their slopes steepen.

**Only tested.** A winding is never credited with more than it really has, on thousands of smooth curves
that never steepen. The headroom and the warning of saturation are right. So are the formulas for the
gap's reluctance and the ampere-turns, by separate calculations and the model.

### Heat
**Proved.** A passing design's losses are less than its cooling, both at the temperature limit and at the
temperature that's found for it, which isn't above the limit. Its core loss is the greatest of the
nominal, low and high parts'. Other parts within the tolerances aren't covered, and can run over the limit.

A ripple gets a core loss exactly if the frequency's own curve covers it, or else both neighboring curves
do. The loss in kW/m³ stays between the values that were measured around it on those curves.

**Only tested.** The loss lies at the right place in that range, and is turned into watts correctly. The
greatest core loss is the largest ripple's, and losses and cooling balance at the temperature that's
found. The formulas for the ripple's amplitude, wire length, losses and cooling are right.

### Cost and rank
**Proved.** If any whole turns, with an entered wire and an offered gap, would pass on fit, inductance and
heat, then the core passes, and its sheet costs no more. This only compares windings that are packed as
the program packs them, and whose wire costs at most 10^14. A sheet's gap is one that the core offers, and
its wire is one of the job's. It charges for the core, for the computed length of wire, and for the gap
unless that's 0 or in stock.

Each core is either ranked or rejected, once and as it was entered, and those that pass are cheapest
first. The report is written from that ranking.

**Only tested.** The right one of several equally cheap designs is chosen, even where the search skips a
gap that could only tie in cost. Cores of the same cost, and rejected cores, keep their order. Each
rejected core gets the right reason and hints, and a sheet notes a cheaper design that couldn't be judged.

### With tolerances
**Proved.** No part between the low and the high one is beyond the data, or on a stretch that was
overlooked. A design has the high part's flux density, and the inductance that's described under
"Tolerances", capped at the nominal part's. A core that passes with tolerances also passes without them,
and costs no more.

**Only tested.** The low and high parts have the right gaps and permeabilities, and no part has less
inductance than the low one on the same stretch. The promise about every part rests on those, which are
tried on tens of thousands of parts. The sheet's three rows about tolerances are right.

### With stock
**Proved.** Stock never changes whether a core passes, and never raises its cost. A design counts as
stocked exactly if its gap is in `stock_mm`. Of the cheapest designs, the search picks one with a stocked
gap if there is one.

**Only tested.** A stocked gap that wins a tie reaches the report, and just the stocked sheets say "from
stock". A core keeps its design or reason if no stocked gap works. A stocked gap that isn't offered is
refused, and stock never gets a job refused for its wire's cost.

### Figures on a limit
**Proved.** A computed figure of up to 10^9 counts as reaching a limit if it's short by under 0.999 parts
in a billion, and not if it's short by over 1.001. In every promise here, an inductance, a peak's stretch
and a loss curve's ends have that allowance.

**Only tested.** A figure that's exactly on a limit by the numbers that you entered is judged and printed
as on it, and a near miss is printed as one. A second model, with no rounding, checks that on 20,000
ungapped jobs. Rounding can exceed the allowance for a ripple under about a millionth of the peak, or for
points of a curve that are that close together.

### The command
**Proved.** Once the JSON is decoded, nothing in the requirement, wires or cores is lost or changed, and
each core has the material that it names. The job is then only refused for a repeated name, a missing
material, or a winding whose wire costs more than 10^14. The exit code is 2 if the job couldn't be read or
was refused. Once the cores are ranked, it's only 0 if a core passed, only 1 if none did, and otherwise 3.

**Only tested.** The JSON is decoded, and the report is written and printed, correctly. A script checks
the sheets of 1,000 cores. The exit code is 3 just when output is lost. A run finishes and doesn't crash,
and scripts limit its time from 5 A to 10 mA, with saturating curves, free wire and stock.

**Checked on every run.** The job's ranges, its stocked gaps and the order of its curves are checked as
it's read. The program also checks that each circuit's reluctance and each wire's resistance and Dowell
terms are finite and not negative, that the nominal part is between the low and high ones, and that an
interpolated loss is a number. The proofs rely on these checks, and the program would stop without a
report if one failed.

## Finding your way in the code
| In src/ | What's there |
|-|-|
| main, job | The command, and what the user enters |
| winding, copper, circuit, batch, core_loss, design | The physics of one design |
| cost, costly_wire | The bill, and the rule for a wire that's too costly to count |
| problem, verdict | What the search is asked about a core, and what it answers |
| search, steps, runs | The search, and its two ways of going through the turns |
| coils, flux, findings | The two halves of a design that it tries, and the best that it has found |
| ranking, performance, notes, hints | All that's decided about each core, and their order |
| report, figures | The wording |
| allowance, units | How a figure is compared with its limit, and the kinds of number |
| model.tests, drawn_jobs.tests, comparison.tests | The slow model, its random jobs and the comparison |
| exact.tests | The model with no rounding |

To check a change, run `stet prove --thorough`, and then `stet test --thorough --scripts`.
[NOTES.md](NOTES.md) has the rules that must always hold, and the finer ones that this page leaves out.
