3 of 3 cores can give 220 µH at 5 A and stay under 100 °C.

Rank  Core        Cost  Turns  Wire     Gap        µH     °C
   1  Y ground  1.2764     53  0.80 mm  1.7 mm  222.9  89.14
   2  Z tie     1.2765     56  0.80 mm  2 mm    223.9  92.81
   3  A tie     1.2765     56  0.80 mm  2 mm    223.9  92.81

Winding sheet 1: Y ground (power ferrite)
  Turns         53
  Wire          0.80 mm, 2.366 m plus leads
  Layers        3 (2 of 21 turns, then 1 of 11), with 0.05 mm of tape between layers
  Depth         2.752 mm of the window's 4.9 mm
  Air gap       1.7 mm
  Inductance    222.9 µH at 5 A
  Headroom      keeps 220 µH up to 5.048 A
  Flux density  307.2 mT at the peak, with a ripple of ±36.23 mT
  Resistance    81.15 mΩ at 20 °C
  Losses        2.22 W in the copper, 0.02064 W in the core
  Temperature   89.14 °C, under the limit of 100 °C
  Cost          1.2764 = core 1.1000 + gap 0.0107 + wire 0.1657

Winding sheet 2: Z tie (power ferrite)
  Turns         56
  Wire          0.80 mm, 2.521 m plus leads
  Layers        3 (2 of 21 turns, then 1 of 14), with 0.05 mm of tape between layers
  Depth         2.752 mm of the window's 4.9 mm
  Air gap       2 mm, from stock
  Inductance    223.9 µH at 5 A
  Headroom      keeps 220 µH up to 5.369 A
  Flux density  289.3 mT at the peak, with a ripple of ±34.32 mT
  Resistance    86.46 mΩ at 20 °C
  Losses        2.39 W in the copper, 0.01782 W in the core
  Temperature   92.81 °C, under the limit of 100 °C
  Cost          1.2765 = core 1.1000 + gap 0.0000 + wire 0.1765

Winding sheet 3: A tie (power ferrite)
  Turns         56
  Wire          0.80 mm, 2.521 m plus leads
  Layers        3 (2 of 21 turns, then 1 of 14), with 0.05 mm of tape between layers
  Depth         2.752 mm of the window's 4.9 mm
  Air gap       2 mm, from stock
  Inductance    223.9 µH at 5 A
  Headroom      keeps 220 µH up to 5.369 A
  Flux density  289.3 mT at the peak, with a ripple of ±34.32 mT
  Resistance    86.46 mΩ at 20 °C
  Losses        2.39 W in the copper, 0.01782 W in the core
  Temperature   92.81 °C, under the limit of 100 °C
  Cost          1.2765 = core 1.1000 + gap 0.0000 + wire 0.1765
