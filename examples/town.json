{
  "plant": {"x_m": 0, "y_m": 0, "floor_c": 75, "ceiling_c": 105, "ramp_c_per_hour": 1.5},
  "climate": {"mean_c": -3, "snap_depth_c": 19},
  "substations": [
    {"name": "Old Town", "x_m": 900, "y_m": 700, "pipe_m": 1500, "flow_m_per_s": 1.4,
     "needs": [{"outdoor_c": -30, "supply_c": 108}, {"outdoor_c": 5, "supply_c": 68}]},
    {"name": "Hospital", "x_m": 2600, "y_m": 1500, "pipe_m": 3700, "flow_m_per_s": 1.5,
     "needs": [{"outdoor_c": -30, "supply_c": 104}, {"outdoor_c": 5, "supply_c": 72}]},
    {"name": "University", "x_m": -1500, "y_m": 2100, "pipe_m": 3300, "flow_m_per_s": 1.2,
     "needs": [{"outdoor_c": -30, "supply_c": 106}, {"outdoor_c": 5, "supply_c": 65}]},
    {"name": "Harbor", "x_m": 1800, "y_m": -1900, "pipe_m": 3400, "flow_m_per_s": 0.9,
     "needs": [{"outdoor_c": -30, "supply_c": 120}, {"outdoor_c": 5, "supply_c": 70}]},
    {"name": "Mill Lane", "x_m": -2300, "y_m": -600, "pipe_m": 2900, "flow_m_per_s": 0.8,
     "needs": [{"outdoor_c": -30, "supply_c": 115}, {"outdoor_c": 5, "supply_c": 68}]},
    {"name": "North Heights", "x_m": 300, "y_m": 4300, "pipe_m": 5600, "flow_m_per_s": 0.9,
     "needs": [{"outdoor_c": -30, "supply_c": 122}, {"outdoor_c": 5, "supply_c": 70}]},
    {"name": "Airport", "x_m": 6100, "y_m": -900, "pipe_m": 7900, "flow_m_per_s": 1.0,
     "needs": [{"outdoor_c": -30, "supply_c": 112}, {"outdoor_c": 5, "supply_c": 66}]},
    {"name": "Riverside", "x_m": 4300, "y_m": 3300, "pipe_m": 6900, "flow_m_per_s": 0.8,
     "needs": [{"outdoor_c": -30, "supply_c": 117}, {"outdoor_c": 5, "supply_c": 68}]},
    {"name": "Garden Suburb", "x_m": -4700, "y_m": 2900, "pipe_m": 7200, "flow_m_per_s": 0.6,
     "needs": [{"outdoor_c": -30, "supply_c": 92}, {"outdoor_c": 5, "supply_c": 60}]},
    {"name": "Brickworks", "x_m": -4200, "y_m": -2300, "pipe_m": 6100, "flow_m_per_s": 0.7,
     "needs": [{"outdoor_c": -30, "supply_c": 125}, {"outdoor_c": 5, "supply_c": 72}]},
    {"name": "Swimming Hall", "x_m": -700, "y_m": -2500, "pipe_m": 3100, "flow_m_per_s": 1.1,
     "needs": [{"outdoor_c": -30, "supply_c": 98}, {"outdoor_c": 5, "supply_c": 75}]},
    {"name": "East School", "x_m": 4400, "y_m": 600, "pipe_m": 5400, "flow_m_per_s": 1.1,
     "needs": [{"outdoor_c": -30, "supply_c": 110}, {"outdoor_c": 5, "supply_c": 66}]}
  ]
}
