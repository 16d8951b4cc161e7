// Builds small network files, whose tables can be worked out by hand.
import json
import /src/curve { Curve, Point }
import /src/network { Network, Plant, Substation }
import /src/samples { still_climate }
import /src/units { Celsius, Degrees, FlowSpeed, PipeLength }

// It's -10 °C everywhere, give or take the daily swing.
pub fn still_network(plant: Plant, substations: [Substation], daily_swing_c: Degrees = 0) -> Text {
  json.encode(Network { plant, substations, climate: still_climate(-10, daily_swing_c) })
}

// It's due east of the plant, at the end of a straight pipe.
pub fn substation(name: Str, pipe_m: PipeLength, needs: Curve, flow: FlowSpeed = 1) -> Substation {
  Substation { name, x_m: pipe_m, y_m: 0, pipe_m, flow_m_per_s: flow, needs }
}

// The same need in any weather.
pub fn level(supply_c: Celsius) -> Curve { [Point { outdoor_c: -40, supply_c }] }

// Each end is an outdoor temperature and its need.
pub fn sloped(cold: (Celsius, Celsius), warm: (Celsius, Celsius)) -> Curve {
  [Point { outdoor_c: cold.0, supply_c: cold.1 }, Point { outdoor_c: warm.0, supply_c: warm.1 }]
}
