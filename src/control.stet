// A plant that chooses its setting afresh each hour, from what it knows by then.
import ./network { Plant }
import ./schedule { Load, Schedule, lead_hours_for }
import ./units { Celsius, Difference }

// How many hours ahead the plant knows its needs.
pub type Forecast = Int where 0 <= it <= 240

// What holds a real control room back. With no forecast it knows every hour, and with no start it
// begins early, at whatever setting suits it.
pub data Handicap { forecast: Forecast? = none, start: Celsius? = none }

pub fn Handicap.is_empty(self) -> Bool { @forecast is none and @start is none }

pub fn Handicap.suits(self, plant: Plant) -> Bool {
  start = @start else return true
  plant.floor_c <= start <= plant.ceiling_c
}

// Returns the settings that the plant chooses, hour by hour.
pub fn steer(plant: Plant, loads: [Load], hours: Size, handicap: Handicap) -> Schedule {
  require hours > 0 and handicap.suits(plant)
  require every load in loads { load.needs.size == hours }

  lead_hours = lead_hours_for(loads)
  aims = aims_for(plant, loads, lead_hours, hours, handicap.forecast)

  var settings = match handicap.start {
    some(start) => List<Celsius>.filled(lead_hours, start)
    none => List<Celsius>()
  }

  var previous = handicap.start
  for at in settings.size..aims.size {
    setting = move_toward(aims[at], previous, plant.ramp_c_per_hour)
    settings.push(setting)
    previous = setting
  }

  Schedule { lead_hours, settings }
}

fn move_toward(aim: Celsius, previous: Celsius?, ramp: Difference) -> Celsius {
  from = previous else return aim
  if aim > from + ramp { from + ramp } else if aim < from - ramp { from - ramp } else { aim }
}

// How many of the trial's hours the plant knows as it chooses for `hour`, which is negative before
// the trial.
fn hours_known(forecast: Forecast?, hour: Int, hours: Size) -> Size {
  ahead = forecast else return hours
  min(max(hour + ahead, 0) + 1, hours)
}

// Returns the plant's aim in each hour of the schedule. Each need is only looked at once, as it
// becomes known, so an hour's work is the substations plus the forecast, and not their product.
fn aims_for(
  plant: Plant,
  loads: [Load],
  lead_hours: Size,
  hours: Size,
  forecast: Forecast?,
) -> List<Celsius> {
  // For this hour and each later one, what the aim would be if only the known needs counted.
  var outlook = List<Celsius>.filled(lead_hours + hours, plant.floor_c)
  var known: Size = 0, aims = List<Celsius>()
  for now in 0..lead_hours + hours {
    known_now = hours_known(forecast, now - lead_hours, hours)
    if known_now > known {
      for load in loads {
        for hour in known..known_now { learn(edit outlook, plant, load, lead_hours, hour) }
      }

      heat_early(edit outlook, plant.ramp_c_per_hour, now, lead_hours + known_now)
      known = known_now
    }

    aims.push(max(outlook[now], expected_now(plant, loads, now - lead_hours, known)))
  }

  aims
}

// Raises the one or two hours in which the water for this hour's need leaves the plant.
fn learn(edit outlook: List<Celsius>, plant: Plant, load: Load, lead_hours: Size, hour: Size) {
  wanted = min(load.needs[hour], plant.ceiling_c)
  first = lead_hours + hour - load.delay.ceil_div(60)
  last = lead_hours + hour - load.delay / 60
  outlook[first] = max(outlook[first], wanted)
  outlook[last] = max(outlook[last], wanted)
}

// Raises each hour from `now` up to `end`, so that the ramp can reach the next one from it.
fn heat_early(edit outlook: List<Celsius>, ramp: Difference, now: Size, end: Size) {
  for at in reverse now + 1..end {
    if outlook[at - 1] < outlook[at] - ramp { outlook[at - 1] = outlook[at] - ramp }
  }
}

// The setting that's called for by water that leaves in `hour` and arrives past the forecast. Water
// that leaves later is expected to meet the same need, so it can't raise the aim any further.
fn expected_now(plant: Plant, loads: [Load], hour: Int, known: Size) -> Celsius {
  var highest = plant.floor_c
  for load in loads {
    first_arrival = hour + load.delay / 60
    last_arrival = hour + load.delay.ceil_div(60)
    if known <= last_arrival and first_arrival < load.needs.size {
      highest = max(highest, min(load.needs[known - 1], plant.ceiling_c))
    }
  }

  highest
}
