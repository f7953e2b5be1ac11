{
  "ground_pa": 101325,
  "vent_window_pa": 50,
  "pump": {
    "min_pa": 3000,
    "max_pa": 130000,
    "static_pa_per_s": 1500,
    "pitot_pa_per_s": 1200
  },
  "instrument": {
    "min_static_pa": 11000,
    "max_static_pa": 106000,
    "min_difference_pa": -200,
    "max_difference_pa": 36000,
    "static_pa_per_s": 400,
    "difference_pa_per_s": 250
  },
  "leaks": {
    "static_percent_per_min": 0.05,
    "pitot_percent_per_min": 0.08
  }
}
