// A small network for the other tests. Mill never needs more than the plant's ceiling, and Farm
// does below -11.54 degrees.
import ./network { Network }

pub const village_json = `
  {
    "plant": {"x_m": 0, "y_m": 0, "floor_c": 70, "ceiling_c": 100, "ramp_c_per_hour": 2},
    "substations": [
      {"name": "Mill", "x_m": 800, "y_m": 100, "pipe_m": 900, "flow_m_per_s": 1.5,
       "needs": [{"outdoor_c": -30, "supply_c": 95}, {"outdoor_c": 10, "supply_c": 60}]},
      {"name": "Farm", "x_m": -2000, "y_m": 3000, "pipe_m": 4500, "flow_m_per_s": 0.5,
       "needs": [{"outdoor_c": -30, "supply_c": 130}, {"outdoor_c": 10, "supply_c": 65}]}
    ]
  }
  `

pub fn village() -> Network { network.parse(village_json) }
