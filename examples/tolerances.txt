2 of 3 cores can give 220 µH at 5 A and stay under 100 °C.

Rank  Core     Cost  Turns  Wire     Gap        µH     °C
   1  ETD29  1.4302     57  0.80 mm  2 mm    220.3  94.13
   2  ETD34  1.6976     47  0.63 mm  1.7 mm  222.2  92.94

Winding sheet 1: ETD29 (power ferrite)
  Turns         57
  Wire          0.80 mm, 2.572 m plus leads
  Layers        3 (2 of 21 turns, then 1 of 15), with 0.05 mm of tape between layers
  Depth         2.752 mm of the window's 4.9 mm
  Air gap       2 mm
  Tolerances    gap 1.95 to 2.05 mm, permeability ±25%
  Unbiased      256.4 µH, from 250.5 to 262
  AL            78.9 nH, from 77.1 to 80.63
  Inductance    220.3 µH at 5 A
  Headroom      keeps 220 µH up to 5.156 A
  Flux density  300.9 mT at the peak, with a ripple of ±35.69 mT
  Resistance    88.23 mΩ at 20 °C
  Losses        2.449 W in the copper, 0.01982 W in the core
  Temperature   94.13 °C, under the limit of 100 °C
  Cost          1.4302 = core 1.1000 + gap 0.1500 + wire 0.1802

Winding sheet 2: ETD34 (power ferrite)
  Turns         47
  Wire          0.63 mm, 2.168 m plus leads
  Layers        2 (1 of 29 turns, then 1 of 18), with 0.05 mm of tape between layers
  Depth         1.458 mm of the window's 5.8 mm
  Air gap       1.7 mm
  Tolerances    gap 1.65 to 1.75 mm, permeability ±25%
  Unbiased      241.2 µH, from 234.6 to 247.6
  AL            109.2 nH, from 106.2 to 112.1
  Inductance    222.2 µH at 5 A
  Headroom      keeps 220 µH up to 5.085 A
  Flux density  270.4 mT at the peak, with a ripple of ±32.21 mT
  Resistance    119.9 mΩ at 20 °C
  Losses        3.091 W in the copper, 0.02141 W in the core
  Temperature   92.94 °C, under the limit of 100 °C
  Cost          1.6976 = core 1.4500 + gap 0.1500 + wire 0.0976

Rejected: E25 (power ferrite)
  It gives at most 190.7 µH at 5 A, and 220 µH is needed.
  That's with 72 turns and a gap of 2.5 mm.
  More than 83 turns would take it to the magnetization curve's last stretch, or past it.
