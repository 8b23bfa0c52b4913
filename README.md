# corecheck

Checks which substitute cores will really work for an inductor. For each core it solves the
saturating magnetic circuit, and searches the turns, wires and air gaps for the cheapest design that
fits the window, has the required inductance at peak current and stays under the temperature limit.
It prints a ranking by cost, and a winding sheet or a reason for rejection for every core.

    stet build
    tmp/main examples/buck.json

[The whole report](examples/buck.txt) for [that job](examples/buck.json), whose data is only
illustrative, begins:

    2 of 5 cores can give 220 µH at 5 A and stay under 100 °C.

    Rank  Core     Cost  Turns  Wire     Gap         µH     °C
       1  ETD29  1.4012     49  0.80 mm  1.35 mm  221.4  84.34
       2  ETD34  1.6822     40  0.63 mm  1.15 mm  221.7  83.47

Give `-` to read the job from standard input. The exit code is 0 if some core passes, 1 if none
does, 2 if the job can't be read or is invalid, and 3 if output was lost.

The time grows with the turns and gaps to try. A thousand power cores with 37 wires take about two
seconds, and a core with tens of thousands of turns to try takes a few tenths of a second.

## The job
A job is a JSON object with `requirement`, and the lists `materials`, `wires` and `cores`. Each item
of a list has its own `name`. Prices are in any one currency.

| In | Field | Meaning |
|-|-|-|
| requirement | `inductance_uh`, `peak_a` | The least inductance, and the current at which it's needed |
| | `ripple_a`, `frequency_khz` | The triangular ripple, peak to peak, or 0 for a steady current |
| | `ambient_c`, `max_temperature_c` | The air's temperature, and the part's limit |
| | `cooling_w_per_m2_k` | Heat given off per area and degree: about 10 to 15 in still air |
| | `layer_tape_mm` | Optional: insulation between layers |
| material | `magnetization` | Points `[H in A/m, B in mT]`, rising from `[0, 0]` |
| | `loss` | Curves by rising `frequency_khz`, with `points` of `[B in mT, kW/m³]`. B is half the swing |
| wire | `copper_mm`, `outer_mm` | The diameter, bare and insulated |
| | `price_per_m` | The price of a meter |
| core | `material`, `price` | A material's name, and the price of the set with its bobbin |
| | `area_mm2`, `path_mm` | The effective area and magnetic path length |
| | `surface_mm2` | The wound part's cooling surface |
| | `window` | The bobbin's free `length_mm` along a layer and `depth_mm` across layers, and the `perimeter_mm` around it when bare |
| | `gap` | Optional: the total gap, from `min_mm` to `max_mm` by `step_mm` (0.01), and a `price` (0) for any gap but 0 |

## The physics
- **Flux.** The core is in series with one gap, with McLyman's fringing factor. The magnetization
  curve is straight between its points, and the inductance is its slope, so enter plenty of points
  around the knee. The sheet's headroom says how much more current the design can take.
- **Losses.** Core loss is interpolated on logarithmic axes, at the ripple's flux amplitude. Copper
  loss is for the mean current, and for the ripple at its fundamental by Dowell's formula.
- **Heat.** The whole part has one temperature, at which its losses equal its cooling.
- **Left out:** tolerances, ripple harmonics, eddy loss from the gap's fringing field, the effect of
  bias on core loss, and hot spots. Curves don't vary with temperature, so enter those for the worst
  one. Leave a margin, and measure a sample before you order.

## How sure it is
Proved, for every job:
- A passing design's layers hold exactly its turns and lie inside the window. A winding is only said
  not to fit if no such layers exist.
- Its computed inductance at peak current is at least the required one.
- At the temperature limit, its computed losses are less than its cooling. The same holds at the
  temperature that's found for it, which isn't above the limit.
- Its peak is between two points of the magnetization curve. A core loss for a ripple is only given
  if the amplitude was measured both at or below the frequency and at or above it.
- Each core is either ranked or rejected, once, and the ranking is in order of computed cost.

Only tested:
- The formulas for flux, inductance, wire length, losses, cooling and cost, against separate
  calculations and a slow model. Nothing has been compared with a real inductor.
- That the search finds the cheapest design among the wires and gaps entered, rejects no core that
  could work, and gives the right reason. The model tries every design on thousands of random jobs.
- Reading the job, and printing the report. A script checks the printed sheets of 1,000 cores.

The job's ranges and the order of its curves are checked at run time, as it's read.
