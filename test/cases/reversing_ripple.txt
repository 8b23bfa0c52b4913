1 of 1 core can give 200 µH at 1 A and stay under 100 °C.

Rank  Core     Cost  Turns  Wire     Gap        µH     °C
   1  ETD29  1.2802     17  0.63 mm  0.1 mm  216.3  80.02

Winding sheet 1: ETD29 (power ferrite)
  Turns         17
  Wire          0.63 mm, 0.6683 m plus leads
  Layers        1 of 17 turns
  Depth         0.704 mm of the window's 4.9 mm
  Air gap       0.1 mm
  Inductance    216.3 µH at 1 A
  Headroom      keeps 200 µH up to 1.127 A
  Flux density  186.5 mT at the peak, with a ripple of ±186.5 mT
  Resistance    36.96 mΩ at 20 °C
  Losses        0.03139 W in the copper, 1.794 W in the core
  Temperature   80.02 °C, under the limit of 100 °C
  Cost          1.2802 = core 1.1000 + gap 0.1500 + wire 0.0302
