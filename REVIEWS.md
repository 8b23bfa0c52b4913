# Reviews

## 2027-01-08, at 4fd0abf
I found one bug, which is about time. No report broke a rule in README.md or NOTES.md.

### Bug: with stock, a catalog at a small current takes minutes where seconds would do
**Input.** The 1,000 cores and 37 wires that test/catalog.py builds, with loss curves that start at
25 mT, as a data sheet's might, and not at `[0, 0]`:

    job["requirement"].update(inductance_uh=100000, peak_a=0.01, ripple_a=0.01)
    for curve in job["materials"][0]["loss"]:
        del curve["points"][0]
    for core in job["cores"]:
        core["gap"].update(min_mm=0.05, price=1, stock_mm=[0.5, 1])

**The right answer** is the same report in seconds. README.md says that stock takes "up to about ten
times as long". Its warning about loss curves is for cores with no design, and here every core passes.
Two quick runs give each core the same cost, as the lesser of theirs: one without stock, and one that
offers only the stocked gaps (`min_mm` 0.5, `max_mm` 1, `step_mm` 0.5).

**What it did.** It took up to 21 times as long, and over three minutes with tolerances.

| Job | Without stock | Only the stocked gaps | With stock |
|-|-|-|-|
| As above | 3.1 s | 2.7 s | **66 s** |
| With `tolerance_percent` 25 and `tolerance_mm` 0.02 | 22 s | 4.1 s | **214 s** |
| 22,000 µH, a peak and ripple of 0.02 A, a gap price of 0.15, no tolerances | 2.4 s | 1.6 s | **35 s** |

### For the owner to decide
README.md or NOTES.md names each of these, but each could hurt a user.

1. **A stocked gap that works can be passed over, and the sheet doesn't say so.** Set the gaps' `price`
   in examples/stock.json to its default of 0. The ETD29 is told to have 1.7 mm ground to order, to save
   0.0108 in wire, though the stocked 2 mm works. That's the very sheet that the ticket on stock
   complains of, and it asks that a core which works with a stocked gap use one. NOTES.md's open
   question says which two rules stand in the way.
2. **A curve that steepens can pass a core with a quarter of the inductance, with no warning.** Take
   examples/buck.json's ETD34 with no gap, for 10,000 µH at a steady 0.01 A, and the steel-like curve
   `[[0,0],[100,800],[200,1200],[1000,1500]]`. It gets 45 turns, "10006 µH". If the real curve also goes
   through `[10,10],[20,30],[40,150],[60,400]`, those turns have 2,502 µH. Given those points, the
   program asks for 79 turns.
3. **A part within the tolerances can run over the temperature limit.** Take that ETD34 in the iron
   powder at ±25%, with a gap of 0.1 ± 0.05 mm, for 10 µH at 8 A with a ripple of 0.8 A at 60 kHz. Its
   sheet has 18 turns, and "99.85 °C, under the limit of 100 °C". A part with a 0.05 mm gap and 10% more
   permeability reaches 100.6 °C, by the program's own figures. The sheet doesn't say that only three
   parts were judged. This was rare and small: over 25,000 sheets, the worst part that I sampled was
   1.6 °C above its sheet, and only this case crossed the limit.
4. **A core can pass with its inductance over only a sliver of the current below the peak.** The full
   curve in 2, at 0.1 A, gives "only from 0.09825 A". The sheet says so, but the ranking and the exit
   code don't.
5. **A ripple that's too small for the loss curves is slow to reject.** With the bug's loss curves, the
   catalog's first 20 cores take 32 s for 1,000 µH at 0.01 A with a ripple of 0.001 A. At that rate all
   1,000 would take 26 minutes, with nothing printed meanwhile.

### What else I tried, and found right
- 6,000 random jobs against a separate model that tries every design. They mixed stock, tolerances,
  free gaps and wires, reversing ripple, and curves that are flat, steepen or stop short. Verdicts,
  costs, turns, gaps, inductances, temperatures, notes and the figures in reasons all agreed.
- 6,000 jobs with numbers at the ends of their ranges, of which a quarter were refused as invalid. None
  panicked or printed a figure that isn't finite.
- Bad and repeated stocked gaps, repeated keys and names, nulls, exponents, -0, and odd or long names.
- A byte-order mark, CR LF, UTF-16, a job cut short, doubled or inside another, and a report as input.
- A link, a folder, odd file names, a slow pipe and a closed output.
