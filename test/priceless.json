{
  "requirement": { "inductance_uh": 4e8, "peak_a": 1e-6, "ripple_a": 0, "frequency_khz": 1,
    "ambient_c": 20, "max_temperature_c": 100, "cooling_w_per_m2_k": 10 },
  "materials": [{ "name": "m", "magnetization": [[0, 0], [1000, 1000], [2000, 2000]],
    "loss": [] }],
  "wires": [{ "name": "w", "copper_mm": 0.1, "outer_mm": 0.1, "price_per_m": 1000000000 }],
  "cores": [{ "name": "c", "material": "m", "price": 1, "area_mm2": 100, "path_mm": 100,
    "surface_mm2": 1000, "window": { "length_mm": 100, "depth_mm": 10, "perimeter_mm": 10000 } }]
}
