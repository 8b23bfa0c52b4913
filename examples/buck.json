{
  "requirement": {
    "inductance_uh": 220, "peak_a": 5, "ripple_a": 1.2, "frequency_khz": 100,
    "ambient_c": 40, "max_temperature_c": 100, "cooling_w_per_m2_k": 12, "layer_tape_mm": 0.05
  },
  "materials": [
    {
      "name": "power ferrite",
      "magnetization": [[0, 0], [25, 110], [50, 210], [75, 275], [100, 310], [150, 340],
                        [250, 362], [500, 378], [1200, 390]],
      "loss": [
        { "frequency_khz": 50, "points": [[0, 0], [25, 0.5], [50, 3.4], [100, 22], [200, 150]] },
        { "frequency_khz": 200, "points": [[0, 0], [25, 4], [50, 25], [100, 165], [200, 1100]] }
      ]
    },
    {
      "name": "iron powder",
      "magnetization": [[0, 0], [800, 75], [2000, 175], [4000, 300], [8000, 470], [16000, 660]],
      "loss": [
        { "frequency_khz": 10, "points": [[5, 0.9], [20, 15], [100, 390]] },
        { "frequency_khz": 60, "points": [[5, 10], [20, 170], [100, 4500]] }
      ]
    }
  ],
  "wires": [
    { "name": "0.63 mm", "copper_mm": 0.63, "outer_mm": 0.704, "price_per_m": 0.045 },
    { "name": "0.80 mm", "copper_mm": 0.8, "outer_mm": 0.884, "price_per_m": 0.07 },
    { "name": "1.00 mm", "copper_mm": 1.0, "outer_mm": 1.094, "price_per_m": 0.11 },
    { "name": "1.25 mm", "copper_mm": 1.25, "outer_mm": 1.349, "price_per_m": 0.17 }
  ],
  "cores": [
    {
      "name": "ETD34", "material": "power ferrite", "price": 1.45,
      "area_mm2": 97.1, "path_mm": 78.6, "surface_mm2": 4900,
      "window": { "length_mm": 20.9, "depth_mm": 5.8, "perimeter_mm": 42.1 },
      "gap": { "min_mm": 0.1, "max_mm": 2.5, "step_mm": 0.05, "price": 0.15 }
    },
    {
      "name": "ETD29", "material": "power ferrite", "price": 1.1,
      "area_mm2": 76, "path_mm": 70.4, "surface_mm2": 3800,
      "window": { "length_mm": 19.4, "depth_mm": 4.9, "perimeter_mm": 37.1 },
      "gap": { "min_mm": 0.1, "max_mm": 2.5, "step_mm": 0.05, "price": 0.15 }
    },
    {
      "name": "E25", "material": "power ferrite", "price": 0.6,
      "area_mm2": 52.5, "path_mm": 57.5, "surface_mm2": 2400,
      "window": { "length_mm": 15.6, "depth_mm": 3.9, "perimeter_mm": 37.6 },
      "gap": { "min_mm": 0.1, "max_mm": 2.5, "step_mm": 0.05, "price": 0.15 }
    },
    {
      "name": "E16", "material": "power ferrite", "price": 0.3,
      "area_mm2": 20.1, "path_mm": 37.6, "surface_mm2": 1000,
      "window": { "length_mm": 10, "depth_mm": 2.3, "perimeter_mm": 24.4 },
      "gap": { "min_mm": 0.1, "max_mm": 1.5, "step_mm": 0.05, "price": 0.15 }
    },
    {
      "name": "E35 powder", "material": "iron powder", "price": 0.9,
      "area_mm2": 90.7, "path_mm": 74, "surface_mm2": 4500,
      "window": { "length_mm": 17.5, "depth_mm": 6.2, "perimeter_mm": 46 }
    }
  ]
}
