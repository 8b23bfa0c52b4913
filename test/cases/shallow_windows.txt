0 of 2 cores can give 220 µH at 5 A and stay under 100 °C.

Rejected: shallow (power ferrite)
  Every wire is too thick for its window.

Rejected: one layer (power ferrite)
  It gives at most 145.2 µH at 5 A, and 220 µH is needed.
  That's with 29 turns and a gap of 0.85 mm.
  Its window holds at most 29 turns.
