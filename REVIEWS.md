# Reviews

## 2027-01-08, at 4fd0abf
I found one bug, which is about time. No report broke a rule in README.md or NOTES.md.

### Bug: with stock, a catalog at a small current takes minutes where seconds would do
**Input.** The 1,000 cores and 37 wires that test/catalog.py builds, with loss curves that start at
25 mT, as a data sheet's might, and not at `[0, 0]`:

    job["requirement"].update(inductance_uh=100000, peak_a=0.01, ripple_a=0.01)
    for curve in job["materials"][0]["loss"]:
        del curve["points"][0]
    for core in job["cores"]:
        core["gap"].update(min_mm=0.05, price=1, stock_mm=[0.5, 1])

**The right answer** is the same report in seconds. README.md says that stock takes "up to about ten
times as long". Its warning about loss curves is for cores with no design, and here every core passes.
Two quick runs give each core the same cost, as the lesser of theirs: one without stock, and one that
offers only the stocked gaps (`min_mm` 0.5, `max_mm` 1, `step_mm` 0.5).

**What it did.** It took up to 21 times as long, and over three minutes with tolerances.

| Job | Without stock | Only the stocked gaps | With stock |
|-|-|-|-|
| As above | 3.1 s | 2.7 s | **66 s** |
| With `tolerance_percent` 25 and `tolerance_mm` 0.02 | 22 s | 4.1 s | **214 s** |
| 22,000 µH, a peak and ripple of 0.02 A, a gap price of 0.15, no tolerances | 2.4 s | 1.6 s | **35 s** |

### For the owner to decide
README.md or NOTES.md names each of these, but each could hurt a user.

1. **A stocked gap that works can be passed over, and the sheet doesn't say so.** Set the gaps' `price`
   in examples/stock.json to its default of 0. The ETD29 is told to have 1.7 mm ground to order, to save
   0.0108 in wire, though the stocked 2 mm works. That's the very sheet that the ticket on stock
   complains of, and it asks that a core which works with a stocked gap use one. NOTES.md's open
   question says which two rules stand in the way.
2. **A curve that steepens can pass a core with a quarter of the inductance, with no warning.** Take
   examples/buck.json's ETD34 with no gap, for 10,000 µH at a steady 0.01 A, and the steel-like curve
   `[[0,0],[100,800],[200,1200],[1000,1500]]`. It gets 45 turns, "10006 µH". If the real curve also goes
   through `[10,10],[20,30],[40,150],[60,400]`, those turns have 2,502 µH. Given those points, the
   program asks for 79 turns.
3. **A part within the tolerances can run over the temperature limit.** Take that ETD34 in the iron
   powder at ±25%, with a gap of 0.1 ± 0.05 mm, for 10 µH at 8 A with a ripple of 0.8 A at 60 kHz. Its
   sheet has 18 turns, and "99.85 °C, under the limit of 100 °C". A part with a 0.05 mm gap and 10% more
   permeability reaches 100.6 °C, by the program's own figures. The sheet doesn't say that only three
   parts were judged. This was rare and small: over 25,000 sheets, the worst part that I sampled was
   1.6 °C above its sheet, and only this case crossed the limit.
4. **A core can pass with its inductance over only a sliver of the current below the peak.** The full
   curve in 2, at 0.1 A, gives "only from 0.09825 A". The sheet says so, but the ranking and the exit
   code don't.
5. **A ripple that's too small for the loss curves is slow to reject.** With the bug's loss curves, the
   catalog's first 20 cores take 32 s for 1,000 µH at 0.01 A with a ripple of 0.001 A. At that rate all
   1,000 would take 26 minutes, with nothing printed meanwhile.

### What else I tried, and found right
- 6,000 random jobs against a separate model that tries every design. They mixed stock, tolerances,
  free gaps and wires, reversing ripple, and curves that are flat, steepen or stop short. Verdicts,
  costs, turns, gaps, inductances, temperatures, notes and the figures in reasons all agreed.
- 6,000 jobs with numbers at the ends of their ranges, of which a quarter were refused as invalid. None
  panicked or printed a figure that isn't finite.
- Bad and repeated stocked gaps, repeated keys and names, nulls, exponents, -0, and odd or long names.
- A byte-order mark, CR LF, UTF-16, a job cut short, doubled or inside another, and a report as input.
- A link, a folder, odd file names, a slow pipe and a closed output.

## 2027-01-08, at 9b1d80b
A second look at the same code, where the review above didn't go. I found two more bugs about time,
which need no stock, and two small ones about rounding.

### Bug 1: wire at a price of 0 takes five minutes where two seconds would do
**Input.** The 1,000 cores and 37 wires that test/catalog.py builds, with wire that's on hand or whose
cost isn't being compared:

    job["requirement"].update(inductance_uh=100000, peak_a=0.01, ripple_a=0.01)
    for wire in job["wires"]:
        wire["price_per_m"] = 0

**The right answer** is a report in seconds. NOTES.md allows a price of 0, every core passes, and none
of README.md's warnings about time applies.

**What it did.** It took over 100 times as long as with any of the other prices.

| Job | The catalog's prices | All at 0.0001 | All at 0 |
|-|-|-|-|
| As above | 2.4 s | 2.4 s | **306 s** |
| 10,000 µH at 0.02 A, with a ripple of 0.008 A | 0.3 s | 0.4 s | **57 s** |

With only AWG44 at 0, the first job took 72 s.

### Bug 2: a magnetization curve that goes on into saturation takes minutes
**Input.** The same catalog at its own prices, with two more points at the slope of air:

    job["requirement"].update(inductance_uh=22000, peak_a=0.1, ripple_a=0.02)
    job["materials"][0]["magnetization"] += [[10000, 401], [100000, 514]]
    job["materials"][0]["tolerance_percent"] = 25
    for core in job["cores"]:
        core["gap"].update(tolerance_mm=0.02, price=1)

**The right answer** is a report in seconds. Every core passes, and README.md asks for points beyond
the peak. Two quick runs give each core the same cost, as the lesser of theirs: one with `min_mm` 0.01
(5.0 s), and one with `max_mm` 0 (0.6 s).

**What it did.** It took **330 s**, against 26 s without the two points. At the catalog's gap price of
0.15 it took **100 s** against 26 s, for the very same report, or 24 s against 4 s without tolerances.

### Bug 3: with round numbers, rounding decides the cases that are exactly on a limit
**Input.** examples/buck.json with only its E35 powder core, `ripple_a` 0, and these changes:

| Changes | The right answer | What it did |
|-|-|-|
| 100 µH at 2.5 A, `area_mm2` 100, `path_mm` 100, and a window 14.5 mm long and 1.5 mm deep | It passes, by rule 5: 40 turns have 40² × 62.5 µH/m × 1 mm, which is exactly 100 µH | Rejected it, with exit code 1: "It gives at most 99.99999999999999 µH at 2.5 A, and 100 µH is needed." In the core's own window, it asks for 41 turns |
| 33 µH at 4 A, `area_mm2` 150, `path_mm` 70 | 16 turns. With 14, the peak is exactly on the point at 800 A/m, which NOTES.md puts in the stretch after it, so they're credited with 26.25 µH | Passed it with 14 turns and "35 µH", and "keeps 33 µH up to 4.000000000000001 A" |

It's rare. Of 18,000 ungapped cores with round figures, 30 had more turns than a model in exact
fractions gave, and 5 had fewer. No proof is wrong, as those are about the rounded figures.

### Bug 4: a ripple that's just off the loss curves is printed as if it were on them
**Input.** examples/buck.json with only its E35 powder core, for 490 µH at 3 A, with a ripple of 2.2 A
at 50 kHz.

**The right answer** is "±100.03 mT". The curves end at 100 mT, which counts as data, and NOTES.md gives
figures more digits "where they'd otherwise look equal to their limit".

**What it did.** It said that the curves don't cover the ripple, and "that's ±100 mT at 50 kHz".

### For the owner to decide
Each of these follows README.md and NOTES.md, but could hurt a user.

1. **The top sheet can be for a fully saturated core, with no warning.** Take examples/buck.json's two
   ETD cores with `min_mm` 0 and a gap price of 1, the catalog's wires and bug 2's two points, for
   4,700 µH at 0.2 A with a ripple of 0.04 A. The ETD34 ranks first, with 1,745 turns and no gap. It has
   4,702 µH at the peak, but about 16 H unbiased, which the sheet doesn't show. Without the two points
   it gets 58 turns and a gap, and ranks second.
2. **A dense curve with rounded values rejects a good core, and asks for more points.** Sample the iron
   powder's curve every 5 A/m, in whole mT, for a steady 100 µH at 5 A. The E35 "gives at most 0 µH",
   and "might pass with more points". With tenths of a mT it passes, with 37 turns.
3. **A reason can blame the loss curves where no loss data would help.** The E35 powder, for 68 µH at
   9 A with a ripple of 0.1 A at 50 kHz, is only told that the curves don't cover its ripple. Its copper
   alone makes 6.5 W, and it can shed 3.24 W.
4. **The ripple's harmonics can take a sheet just over the limit.** With a ripple of 2.5 A,
   examples/buck.json's ETD29 has "97.35 °C". Adding the harmonics' copper loss by Dowell's formula
   gives 97.6 °C at a duty of 50%, and 101.4 °C at 10%. That was the largest rise in nine jobs.

### What else I tried, and found right
- Every case in examples.jsonl and ticket.jsonl, through the built program.
- 100,000 cores (20 s and about 210 MB), and 20,000 cores that each have their own material (4 s).
- The time for loss curves of 3,000 points, gaps by 0.001 mm, and catalogs at 20 and 50 A or in powder.
- Numbers with hundreds of digits, huge exponents or quotes, points of the wrong shape, 100,000 open
  brackets, half a surrogate pair, and escapes in keys.
- Signals during a search, a non-blocking pipe with a late reader, a file size limit that cuts the
  report short, and wrong arguments.
