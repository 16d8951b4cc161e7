// The plant's supply temperature. It's set at the top of each hour, and held for that hour.
import ./network { Plant }
import ./units { Celsius, Delay, Difference }

// What one substation asks of the plant: a need for each hour of the trial, one delay away.
pub data Load { delay: Delay, needs: List<Celsius> }

// The settings begin `lead_hours` before the trial, when its first water leaves the plant.
pub data Schedule { lead_hours: Size, settings: List<Celsius> }

// Minute 0 is the start of the trial, so the lead has negative minutes.
pub fn Schedule.setting_at(self, minute: Int) -> Celsius {
  @settings[@lead_hours + minute.floor_div(60)]
}

// The plant's setting one delay before this minute.
pub spec fn Schedule.sent_for(self, load: Load, minute: Int) -> Celsius {
  @settings[(@lead_hours * 60 + minute - load.delay) / 60]
}

pub spec fn stays_in_range(settings: [Celsius], plant: Plant) -> Bool {
  every at in 0..settings.size { plant.floor_c <= settings[at] <= plant.ceiling_c }
}

pub spec fn obeys_ramp(settings: [Celsius], ramp: Difference) -> Bool {
  every at in 1..settings.size { -ramp <= settings[at] - settings[at - 1] <= ramp }
}

// In every minute of the trial, the water that arrives is as hot as the need, or as the ceiling.
pub spec fn serves(settings: [Celsius], lead_hours: Int, load: Load, ceiling: Celsius) -> Bool {
  load.delay <= lead_hours * 60
    and settings.size == lead_hours + load.needs.size
    and every minute in 0..load.needs.size * 60 {
      settings[(lead_hours * 60 + minute - load.delay) / 60]
        >= min(load.needs[minute / 60], ceiling)
    }
}

pub spec fn is_nowhere_hotter(settings: [Celsius], other: [Celsius]) -> Bool {
  settings.size == other.size and every at in 0..settings.size { settings[at] <= other[at] }
}

// No schedule for the same hours that keeps the plant's limits and serves every load is cooler in
// any hour.
pub spec fn Schedule.is_coolest(self, plant: Plant, loads: [Load]) -> Bool {
  every rival: List<Celsius> {
    if rival.size == @settings.size
        and stays_in_range(rival, plant)
        and obeys_ramp(rival, plant.ramp_c_per_hour)
        and every load in loads { serves(rival, @lead_hours, load, plant.ceiling_c) } {
      is_nowhere_hotter(@settings, rival)
    }
  }
}

// If it started an hour later, some pipe wouldn't be full when the trial begins.
pub spec fn Schedule.starts_just_in_time(self, loads: [Load]) -> Bool {
  @lead_hours == 0 or any load in loads { load.delay > (@lead_hours - 1) * 60 }
}

// The whole hours that it takes to fill the longest pipe.
pub fn lead_hours_for(loads: [Load]) -> Size {
  claim every load in loads { load.delay <= result * 60 }
  claim result == 0 or any load in loads { load.delay > (result - 1) * 60 }

  var lead_hours: Size = 0
  for load in loads { lead_hours = max(lead_hours, load.delay.ceil_div(60)) }
  lead_hours
}

// Returns the coolest schedule that meets every need, or runs at the ceiling for one that's above
// it.
pub fn plan(plant: Plant, loads: [Load], hours: Size) -> Schedule {
  require every load in loads { load.needs.size == hours }
  claim result.settings.size == result.lead_hours + hours
  claim stays_in_range(result.settings, plant)
  claim obeys_ramp(result.settings, plant.ramp_c_per_hour)
  claim every load in loads {
    serves(result.settings, result.lead_hours, load, plant.ceiling_c)
  }

  claim result.is_coolest(plant, loads)
  claim result.starts_just_in_time(loads)

  lead_hours = lead_hours_for(loads)
  var settings = List<Celsius>.filled(lead_hours + hours, plant.floor_c)
  for load in loads {
    raise_for_load(edit settings, lead_hours, load, plant.ceiling_c)
  }

  raise_for_ramp(edit settings, plant.ramp_c_per_hour)

  Schedule { lead_hours, settings }
}

// The water that arrives during one hour left the plant during two, unless the delay is whole
// hours. Both have to be hot enough.
fn raise_for_load(edit settings: List<Celsius>, lead_hours: Size, load: Load, ceiling: Celsius) {
  proved require load.delay <= lead_hours * 60 and settings.size == lead_hours + load.needs.size
  claim is_nowhere_hotter(old settings, settings)
  claim every at in 0..settings.size { settings[at] <= max((old settings)[at], ceiling) }
  claim serves(settings, lead_hours, load, ceiling)
  claim every rival: List<Celsius> {
    if is_nowhere_hotter(old settings, rival) and serves(rival, lead_hours, load, ceiling) {
      is_nowhere_hotter(settings, rival)
    }
  }

  for hour, need in load.needs {
    wanted = min(need, ceiling)
    first = lead_hours + hour - load.delay.ceil_div(60)
    last = lead_hours + hour - load.delay / 60

    // They're the settings that reach the substation in this hour's first and last minutes.
    prove first == (lead_hours * 60 + hour * 60 - load.delay) / 60
    prove last == (lead_hours * 60 + (hour * 60 + 59) - load.delay) / 60

    settings[first] = max(settings[first], wanted)
    settings[last] = max(settings[last], wanted)
  }
}

// Makes the plant cool slowly after each peak, and then start heating early enough before it.
fn raise_for_ramp(edit settings: List<Celsius>, ramp: Difference) {
  claim is_nowhere_hotter(old settings, settings)
  claim obeys_ramp(settings, ramp)
  claim every top: Celsius {
    if (old settings).all(setting => setting <= top) { settings.all(setting => setting <= top) }
  }

  claim every rival: List<Celsius> {
    if is_nowhere_hotter(old settings, rival) and obeys_ramp(rival, ramp) {
      is_nowhere_hotter(settings, rival)
    }
  }

  for at in 1..settings.size {
    if settings[at] < settings[at - 1] - ramp { settings[at] = settings[at - 1] - ramp }
  }

  for at in reverse 1..settings.size {
    if settings[at - 1] < settings[at] - ramp { settings[at - 1] = settings[at] - ramp }
  }
}
