{
  "requirement": { "inductance_uh": 142.15772547476053, "peak_a": 0.7217566526861049,
    "ripple_a": 1.3576612997113715, "frequency_khz": 53.92127051044038,
    "ambient_c": 12.75263447093984, "max_temperature_c": 70.44494705111757,
    "cooling_w_per_m2_k": 1.5557989867535122, "layer_tape_mm": 0.1 },
  "materials": [{
    "name": "material",
    "magnetization": [[0, 0], [63.00546848537866, 93.83689426411988],
      [72.00624969757561, 107.24216487327986],
      [320.57994390740924, 282.167199529365], [382.72143853896046, 366.5595509136253],
      [630.127452807022, 423.0468189903715]],
    "loss": [
      { "frequency_khz": 20, "points": [[3.5135821858267913, 0.2777896742297254],
        [18.894505919463157, 5.3158444141280246], [68.60645225010252, 19.26159224944701]] },
      { "frequency_khz": 300, "points": [[18.53048287343789, 16.698118883248622],
        [51.31554105744405, 533.2109587098885], [136.0792393119484, 3445.645204326073]] }
    ]
  }],
  "wires": [
    { "name": "wire 0", "copper_mm": 0.65, "outer_mm": 0.7, "price_per_m": 0.05 },
    { "name": "wire 1", "copper_mm": 0.6, "outer_mm": 0.65, "price_per_m": 0.1 }
  ],
  "cores": [{ "name": "core", "material": "material", "price": 0.1, "area_mm2": 48.56305330487327,
    "path_mm": 55.25, "surface_mm2": 2816.1504117278682,
    "window": { "length_mm": 10, "depth_mm": 2.35, "perimeter_mm": 32.95 },
    "gap": { "min_mm": 0.1, "max_mm": 0.8, "step_mm": 0.2, "price": 0.1 } }]
}
