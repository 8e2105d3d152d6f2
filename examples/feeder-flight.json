{
  "name": "FX 101",
  "takeoff_fuel_kg": 4200,
  "landing_fuel_kg": 800,
  "containers": [
    {"id": "PAG1001", "size": "PAG", "weight_kg": 2600},
    {"id": "AKE2001", "size": "AKE", "weight_kg": 1350},
    {"id": "AKE2002", "size": "AKE", "weight_kg": 980},
    {"id": "AKE2003", "size": "AKE", "weight_kg": 760},
    {"id": "AKE2004", "size": "AKE", "weight_kg": 540},
    {"id": "PMC3001", "size": "PMC", "weight_kg": 2100}
  ]
}
