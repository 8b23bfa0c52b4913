2 of 5 cores can give 220 µH at 5 A and stay under 100 °C.

Rank  Core     Cost  Turns  Wire     Gap        µH     °C
   1  ETD29  1.4157     53  0.80 mm  1.7 mm  222.9  89.14
   2  ETD34  1.6910     44  0.63 mm  1.5 mm  221.6  88.76

Winding sheet 1: ETD29 (power ferrite)
  Turns         53
  Wire          0.80 mm, 2.366 m plus leads
  Layers        3 (2 of 21 turns, then 1 of 11), with 0.05 mm of tape between layers
  Depth         2.752 mm of the window's 4.9 mm
  Air gap       1.7 mm
  Inductance    222.9 µH at 5 A
  Headroom      keeps 220 µH up to 5.048 A
  Flux density  307.2 mT at the peak, with a ripple of ±36.23 mT
  Resistance    81.15 mΩ at 20 °C
  Losses        2.22 W in the copper, 0.02064 W in the core
  Temperature   89.14 °C, under the limit of 100 °C
  Cost          1.4157 = core 1.1000 + gap 0.1500 + wire 0.1657

Winding sheet 2: ETD34 (power ferrite)
  Turns         44
  Wire          0.63 mm, 2.021 m plus leads
  Layers        2 (1 of 29 turns, then 1 of 15), with 0.05 mm of tape between layers
  Depth         1.458 mm of the window's 5.8 mm
  Air gap       1.5 mm
  Inductance    221.6 µH at 5 A
  Headroom      keeps 220 µH up to 5.086 A
  Flux density  270.4 mT at the peak, with a ripple of ±32.12 mT
  Resistance    111.8 mΩ at 20 °C
  Losses        2.846 W in the copper, 0.02126 W in the core
  Temperature   88.76 °C, under the limit of 100 °C
  Cost          1.6910 = core 1.4500 + gap 0.1500 + wire 0.0910

Rejected: E25 (power ferrite)
  It gives at most 217 µH at 5 A, and 220 µH is needed.
  That's with 74 turns and a gap of 2.5 mm.
  More than 86 turns would take it to the magnetization curve's last stretch, or past it.

Rejected: E16 (power ferrite)
  It gives at most 45.8 µH at 5 A, and 220 µH is needed.
  That's with 40 turns and a gap of 1.5 mm.
  Its window holds at most 42 turns.

Rejected: E35 powder (iron powder)
  The material's loss curves don't cover 100 kHz.
