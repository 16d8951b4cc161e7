// Networks, plants, climates and options for the other tests to share.
import ./control { Forecast }
import ./curve { Point }
import ./margin { Margin }
import ./network { Network, Plant, Substation }
import ./trial { Options }
import ./units { Celsius, Degrees, Difference, Meters }
import ./weather { Climate }

// A small network. Mill never needs more than the plant's ceiling, and Farm does below -11.54
// degrees.
pub const village_json = `
  {
    "plant": {"x_m": 0, "y_m": 0, "floor_c": 70, "ceiling_c": 100, "ramp_c_per_hour": 2},
    "substations": [
      {"name": "Mill", "x_m": 800, "y_m": 100, "pipe_m": 900, "flow_m_per_s": 1.5,
       "needs": [{"outdoor_c": -30, "supply_c": 95}, {"outdoor_c": 10, "supply_c": 60}]},
      {"name": "Farm", "x_m": -2000, "y_m": 3000, "pipe_m": 4500, "flow_m_per_s": 0.5,
       "needs": [{"outdoor_c": -30, "supply_c": 130}, {"outdoor_c": 10, "supply_c": 65}]}
    ]
  }
  `

pub fn village() -> Network { network.parse(village_json) }

pub fn plant_with(ramp: Difference, floor_c: Celsius = 70, ceiling_c: Celsius = 100) -> Plant {
  Plant { x_m: 0, y_m: 0, floor_c, ceiling_c, ramp_c_per_hour: ramp }
}

// It has no snaps and no patches, so only the time of day can change the weather.
pub fn still_climate(mean_c: Degrees, daily_swing_c: Degrees = 0) -> Climate {
  Climate { mean_c, daily_swing_c, snap_depth_c: 0, local_spread_c: 0 }
}

// For a test to generate. A need can be on either side of the floor of 70 and the ceiling of 100.
pub type Need = Int where 60 <= it <= 110
pub type ShortDelay = Int where 0 <= it <= 600

type Start = Degrees where 70 <= it <= 100
type ShortForecast = Int where 0 <= it <= 20

// A forecast and a start that suit that floor and ceiling, for a test to generate.
pub data OptionsSketch { forecast: ShortForecast?, start: Start? }

pub fn OptionsSketch.options(self, margin: Margin? = none) -> Options {
  Options {
    forecast: @forecast.map(ahead => Forecast(ahead)),
    start: @start.map(held => Celsius(held)),
    margin,
  }
}

type Supply = Int where 60 <= it <= 130
type ColdEnd = Int where -30 <= it <= -5

// A substation in a few small numbers, for a test to generate. A mild cold end makes hours tie.
pub data Sketch { x_m: i16, y_m: i16, pipe_m: u16, cold_end: ColdEnd, cold_supply: Supply }

// Its plant isn't at the origin, and has a floor of 70 and a ceiling of 100. Water flows at 1 m/s.
pub fn network_of(sketches: [Sketch]) -> Network {
  substations = List.filled_by(sketches.size, at => {
    sketch = sketches[at]
    Substation {
      name: "S{at}",
      x_m: Meters(sketch.x_m),
      y_m: Meters(sketch.y_m),
      pipe_m: Meters(sketch.pipe_m),
      flow_m_per_s: 1,
      needs: [
        Point { outdoor_c: Degrees(sketch.cold_end), supply_c: Degrees(sketch.cold_supply) },
        Point { outdoor_c: 10, supply_c: 65 },
      ],
    }
  })

  Network { plant: Plant { ..plant_with(2), x_m: 700, y_m: -1900 }, substations }
}
