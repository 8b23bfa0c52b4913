0 of 1 core can give 185 µH at 5 A and stay under 100 °C.

Rejected: ETD34 (power ferrite)
  It gives at most 183.7 µH at 5 A, and 185 µH is needed.
  That's with 48 turns and a gap of 2.5 mm.
  More than 48 turns would take it to the magnetization curve's last stretch, or past it.
  Other designs couldn't be judged, as the magnetization curve ends too soon.
  It might pass with more points on the magnetization curve.
  It would pass without its tolerances.
