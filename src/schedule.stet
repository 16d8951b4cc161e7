// The plant's supply temperature. It's set at the top of each hour, and held for that hour.
import ./network { Plant }
import ./units { Celsius, Delay, Difference }

// What one substation asks of the plant: a need for each hour of the trial, one delay away.
pub data Load { delay: Delay, needs: List<Celsius> }

// The settings begin `lead_hours` before the trial, when its first water leaves the plant.
pub data Schedule { lead_hours: Size, settings: List<Celsius> }

// Minute 0 is the start of the trial, so the lead has negative minutes.
pub fn Schedule.setting_at(self, minute: Int) -> Celsius {
  @settings[@lead_hours + minute.floor_div(60)]
}

// Returns the coolest schedule that meets every need, or runs at the ceiling for one that's above
// it.
pub fn plan(plant: Plant, loads: [Load], hours: Size) -> Schedule {
  require every load in loads { load.needs.size == hours }

  var lead_hours: Size = 0
  for load in loads { lead_hours = max(lead_hours, load.delay.ceil_div(60)) }

  var settings = List<Celsius>.filled(lead_hours + hours, plant.floor_c)
  for load in loads {
    raise_for_load(edit settings, lead_hours, load, plant.ceiling_c)
  }

  raise_for_ramp(edit settings, plant.ramp_c_per_hour)

  Schedule { lead_hours, settings }
}

// The water that arrives during one hour left the plant during two, unless the delay is whole
// hours. Both have to be hot enough.
fn raise_for_load(edit settings: List<Celsius>, lead_hours: Size, load: Load, ceiling: Celsius) {
  for hour, need in load.needs {
    wanted = min(need, ceiling)
    first = lead_hours + hour - load.delay.ceil_div(60)
    last = lead_hours + hour - load.delay / 60
    settings[first] = max(settings[first], wanted)
    settings[last] = max(settings[last], wanted)
  }
}

// Makes the plant cool slowly after each peak, and then start heating early enough before it.
fn raise_for_ramp(edit settings: List<Celsius>, ramp: Difference) {
  for at in 1..settings.size {
    if settings[at] < settings[at - 1] - ramp { settings[at] = settings[at - 1] - ramp }
  }

  for at in reverse 1..settings.size {
    if settings[at - 1] < settings[at] - ramp { settings[at - 1] = settings[at] - ramp }
  }
}
