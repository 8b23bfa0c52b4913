0 of 1 core can give 220 µH at 5 A and stay under 100 °C.

Rejected: ETD34 (power ferrite)
  It overheats. At 100 °C its coolest design makes 77.85 W, and it can shed 3.528 W.
  That's with 47 turns and a gap of 1.8 mm, in the wire 1.25 mm.
  The copper makes 1.217 W of it, and the core 76.63 W.
  Other designs couldn't be judged, as the loss curves don't cover their ripple.
