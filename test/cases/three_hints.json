{
  "requirement": {
    "inductance_uh": 185, "peak_a": 5, "ripple_a": 1.2, "frequency_khz": 100,
    "ambient_c": 40, "max_temperature_c": 100, "cooling_w_per_m2_k": 12, "layer_tape_mm": 0.05
  },
  "materials": [{
    "name": "power ferrite", "tolerance_percent": 25,
    "magnetization": [[0, 0], [25, 110], [50, 210], [75, 275]],
    "loss": [
      { "frequency_khz": 50, "points": [[0, 0], [25, 0.5], [50, 3.4], [100, 22], [200, 150]] },
      { "frequency_khz": 200, "points": [[0, 0], [25, 4], [50, 25], [100, 165], [200, 1100]] }
    ]
  }],
  "wires": [
    { "name": "0.63 mm", "copper_mm": 0.63, "outer_mm": 0.704, "price_per_m": 0.045 },
    { "name": "0.80 mm", "copper_mm": 0.8, "outer_mm": 0.884, "price_per_m": 0.07 },
    { "name": "1.00 mm", "copper_mm": 1.0, "outer_mm": 1.094, "price_per_m": 0.11 },
    { "name": "1.25 mm", "copper_mm": 1.25, "outer_mm": 1.349, "price_per_m": 0.17 }
  ],
  "cores": [
    { "name": "ETD34", "material": "power ferrite", "price": 1.45,
      "area_mm2": 97.1, "path_mm": 78.6, "surface_mm2": 4900,
      "window": { "length_mm": 20.9, "depth_mm": 5.8, "perimeter_mm": 42.1 },
      "gap": { "min_mm": 0.1, "max_mm": 2.5, "step_mm": 0.05, "price": 0.15, "tolerance_mm": 0.05 } }
  ]
}
