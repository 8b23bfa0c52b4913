2 of 2 cores can give 220 µH at 5 A and stay under 100 °C.

Rank  Core     Cost  Turns  Wire     Gap        µH     °C
   1  ETD29  1.2765     56  0.80 mm  2 mm    223.9  92.81
   2  ETD34  1.5410     44  0.63 mm  1.5 mm  221.6  88.76

Winding sheet 1: ETD29 (power ferrite)
  Turns         56
  Wire          0.80 mm, 2.521 m plus leads
  Layers        3 (2 of 21 turns, then 1 of 14), with 0.05 mm of tape between layers
  Depth         2.752 mm of the window's 4.9 mm
  Air gap       2 mm, from stock
  Inductance    223.9 µH at 5 A
  Headroom      keeps 220 µH up to 5.369 A
  Flux density  289.3 mT at the peak, with a ripple of ±34.32 mT
  Resistance    86.46 mΩ at 20 °C
  Losses        2.39 W in the copper, 0.01782 W in the core
  Temperature   92.81 °C, under the limit of 100 °C
  Cost          1.2765 = core 1.1000 + gap 0.0000 + wire 0.1765

Winding sheet 2: ETD34 (power ferrite)
  Turns         44
  Wire          0.63 mm, 2.021 m plus leads
  Layers        2 (1 of 29 turns, then 1 of 15), with 0.05 mm of tape between layers
  Depth         1.458 mm of the window's 5.8 mm
  Air gap       1.5 mm, from stock
  Inductance    221.6 µH at 5 A
  Headroom      keeps 220 µH up to 5.086 A
  Flux density  270.4 mT at the peak, with a ripple of ±32.12 mT
  Resistance    111.8 mΩ at 20 °C
  Losses        2.846 W in the copper, 0.02126 W in the core
  Temperature   88.76 °C, under the limit of 100 °C
  Cost          1.5410 = core 1.4500 + gap 0.0000 + wire 0.0910
