{
  "title": "14 Alder Lane",
  "temperatures": { "coldest_c": -18, "hottest_panel_c": 70 },
  "panel": {
    "model": "Example M108",
    "length_mm": 1722,
    "width_mm": 1134,
    "watts": 405,
    "voc": 37.2,
    "vmp": 31.2,
    "isc": 13.9,
    "voc_percent_per_c": -0.27,
    "vmp_percent_per_c": -0.35
  },
  "inverter": {
    "model": "Example 10 kW",
    "max_volts": 600,
    "tracking_min_volts": 120,
    "tracking_max_volts": 500,
    "inputs": 4,
    "max_isc": 20,
    "max_panel_watts": 15000
  },
  "mounting": {
    "rail_length_mm": 4200,
    "rail_end_mm": 40,
    "max_span_mm": 1250,
    "max_overhang_mm": 400,
    "panel_gap_mm": 20,
    "row_gap_mm": 20
  },
  "faces": [
    {
      "name": "South",
      "eave_mm": 11400,
      "slope_mm": 5600,
      "rafters": { "first_mm": 300, "spacing_mm": 600 },
      "clear_edges_mm": { "eave": 300, "ridge": 460, "left": 920, "right": 460 },
      "obstacles": [
        { "name": "Chimney", "x_mm": 8900, "y_mm": 4100, "width_mm": 900, "height_mm": 700, "clearance_mm": 300 },
        { "name": "Plumbing vent", "x_mm": 3500, "y_mm": 2900, "width_mm": 150, "height_mm": 150, "clearance_mm": 100 }
      ]
    },
    {
      "name": "West hip",
      "eave_mm": 10200,
      "ridge_mm": 4200,
      "slope_mm": 4300,
      "rafters": { "first_mm": 300, "spacing_mm": 600 },
      "clear_edges_mm": { "eave": 300, "ridge": 460, "left": 460, "right": 460 },
      "paths": [
        { "name": "Fire access", "x_mm": 5900, "y_mm": 0, "width_mm": 920, "height_mm": 4300 }
      ]
    }
  ]
}
