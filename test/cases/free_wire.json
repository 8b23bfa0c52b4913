{
  "requirement": {
    "inductance_uh": 100, "peak_a": 0.3, "ripple_a": 0.3, "frequency_khz": 100,
    "ambient_c": 40, "max_temperature_c": 100, "cooling_w_per_m2_k": 12, "layer_tape_mm": 0.05
  },
  "materials": [{
    "name": "power ferrite",
    "magnetization": [[0, 0], [25, 110], [50, 210], [75, 275], [100, 310], [150, 340],
                      [250, 362], [500, 378], [1200, 390]],
    "loss": [
      { "frequency_khz": 50, "points": [[0, 0], [25, 0.5], [50, 3.4], [100, 22], [200, 150]] },
      { "frequency_khz": 200, "points": [[0, 0], [25, 4], [50, 25], [100, 165], [200, 1100]] }
    ]
  }],
  "wires": [
    { "name": "reel B", "copper_mm": 0.4, "outer_mm": 0.45, "price_per_m": 0 },
    { "name": "reel A", "copper_mm": 0.4, "outer_mm": 0.45, "price_per_m": 0 }
  ],
  "cores": [
    { "name": "ETD29", "material": "power ferrite", "price": 1.1,
      "area_mm2": 76, "path_mm": 70.4, "surface_mm2": 3800,
      "window": { "length_mm": 19.4, "depth_mm": 4.9, "perimeter_mm": 37.1 },
      "gap": { "min_mm": 0, "max_mm": 2.5, "step_mm": 0.25 } }
  ]
}
