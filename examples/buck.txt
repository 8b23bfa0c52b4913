2 of 5 cores can give 220 µH at 5 A and stay under 100 °C.

Rank  Core     Cost  Turns  Wire     Gap         µH     °C
   1  ETD29  1.4012     49  0.80 mm  1.35 mm  221.4  84.34
   2  ETD34  1.6822     40  0.63 mm  1.15 mm  221.7  83.47

Winding sheet 1: ETD29 (power ferrite)
  Turns         49
  Wire          0.80 mm, 2.159 m plus leads
  Layers        3 (2 of 21 turns, then 1 of 7), with 0.05 mm of tape between layers
  Depth         2.752 mm of the window's 4.9 mm
  Air gap       1.35 mm
  Inductance    221.4 µH at 5 A
  Headroom      keeps 220 µH up to 5.119 A
  Flux density  332.9 mT at the peak, with a ripple of ±38.1 mT
  Resistance    74.07 mΩ at 20 °C
  Losses        1.998 W in the copper, 0.02365 W in the core
  Temperature   84.34 °C, under the limit of 100 °C
  Cost          1.4012 = core 1.1000 + gap 0.1500 + wire 0.1512

Winding sheet 2: ETD34 (power ferrite)
  Turns         40
  Wire          0.63 mm, 1.825 m plus leads
  Layers        2 (1 of 29 turns, then 1 of 11), with 0.05 mm of tape between layers
  Depth         1.458 mm of the window's 5.8 mm
  Air gap       1.15 mm
  Inductance    221.7 µH at 5 A
  Headroom      keeps 220 µH up to 5.193 A
  Flux density  299 mT at the peak, with a ripple of ±35.1 mT
  Resistance    100.9 mΩ at 20 °C
  Losses        2.529 W in the copper, 0.02701 W in the core
  Temperature   83.47 °C, under the limit of 100 °C
  Cost          1.6822 = core 1.4500 + gap 0.1500 + wire 0.0822

Rejected: E25 (power ferrite)
  It overheats. At 100 °C its coolest design makes 3.426 W, and it can shed 1.728 W.
  That's with 67 turns and a gap of 2.2 mm, in the wire 0.80 mm.
  The copper makes 3.412 W of it, and the core 0.01441 W.

Rejected: E16 (power ferrite)
  It gives at most 52.82 µH at 5 A, and 220 µH is needed.
  That's with 42 turns and a gap of 1.4 mm.
  Its window holds at most 42 turns.

Rejected: E35 powder (iron powder)
  The material's loss curves don't cover 100 kHz.
