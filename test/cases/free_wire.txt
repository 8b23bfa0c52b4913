1 of 1 core can give 100 µH at 0.3 A and stay under 100 °C.

Rank  Core     Cost  Turns  Wire    Gap         µH     °C
   1  ETD29  1.1000     16  reel B  0.25 mm  101.7  40.15

Winding sheet 1: ETD29 (power ferrite)
  Turns         16
  Wire          reel B, 0.6162 m plus leads
  Layers        1 of 16 turns
  Depth         0.45 mm of the window's 4.9 mm
  Air gap       0.25 mm
  Inductance    101.7 µH at 0.3 A
  Headroom      keeps 100 µH up to 1.305 A
  Flux density  25.29 mT at the peak, with a ripple of ±12.64 mT
  Resistance    84.55 mΩ at 20 °C
  Losses        0.002967 W in the copper, 0.003827 W in the core
  Temperature   40.15 °C, under the limit of 100 °C
  Cost          1.1000 = core 1.1000 + gap 0.0000 + wire 0.0000
