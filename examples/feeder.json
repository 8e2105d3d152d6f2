{
  "name": "Example feeder",
  "empty": {"weight_kg": 12000, "cg_mm": 12100},
  "positions": [
    {"name": "A", "arm_mm": 7000, "max_kg": 1200, "sizes": ["AKE"]},
    {"name": "B", "arm_mm": 9500, "max_kg": 1500, "sizes": ["AKE"]},
    {"name": "C", "arm_mm": 12000, "max_kg": 1500, "sizes": ["AKE"]},
    {"name": "D", "arm_mm": 14500, "max_kg": 1500, "sizes": ["AKE"]},
    {"name": "E", "arm_mm": 17000, "max_kg": 1000, "sizes": ["AKE"]},
    {"name": "BC", "arm_mm": 10750, "max_kg": 3000, "sizes": ["PAG"], "overlaps": ["B", "C"]},
    {"name": "CD", "arm_mm": 13250, "max_kg": 3000, "sizes": ["PAG"], "overlaps": ["C", "D", "BC"]}
  ],
  "stretches": [
    {"name": "Forward", "from_mm": 5000, "to_mm": 11000, "max_kg": 3600},
    {"name": "Aft", "from_mm": 13000, "to_mm": 19000, "max_kg": 3500}
  ],
  "fuel_table": [
    {"fuel_kg": 0, "arm_mm": 12400},
    {"fuel_kg": 1500, "arm_mm": 13400},
    {"fuel_kg": 5000, "arm_mm": 11900}
  ],
  "envelope": [
    {"weight_kg": 11000, "cg_mm": 11700},
    {"weight_kg": 18000, "cg_mm": 11700},
    {"weight_kg": 23000, "cg_mm": 11900},
    {"weight_kg": 23000, "cg_mm": 12400},
    {"weight_kg": 11000, "cg_mm": 12400}
  ]
}
