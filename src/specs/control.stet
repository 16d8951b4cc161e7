// The rules that `steer` is proved to keep, in terms that share no code with it.
part of control

// The last of the trial's hours that the plant knows as it chooses for `hour`.
pub spec fn last_known(forecast: Forecast?, hour: Int, hours: Int) -> Int {
  ahead = forecast else return hours - 1
  if hour + ahead < 0 { 0 } else { min(hour + ahead, hours - 1) }
}

// In hundredths of a degree, a need as the plant counts it.
pub spec fn wanted(plant: Plant, load: Load, hour: Int) -> Int {
  if 0 <= hour < load.needs.size { min(load.needs[hour].units, plant.ceiling_c.units) } else { 0 }
}

// In hundredths of a degree, where the plant gets to by ramping up for so many hours.
pub spec fn ramped(plant: Plant, setting: Int, hours: Int) -> Int {
  setting + hours * plant.ramp_c_per_hour.units
}

// From this setting, the plant could ramp to every known or expected need whose water leaves `now`
// or later.
pub spec fn could_meet(
  plant: Plant,
  loads: [Load],
  lead_hours: Int,
  last: Int,
  now: Int,
  setting: Int,
) -> Bool {
  every load in loads {
    every minute in 0..load.needs.size * 60 {
      if sent_at(lead_hours, load, minute) >= now {
        ramped(plant, setting, sent_at(lead_hours, load, minute) - now)
          >= wanted(plant, load, min(minute / 60, last))
      }
    }
  }
}

// The setting that a choice has to stay within the ramp limit of, if there is one.
pub spec fn held_before(settings: [Celsius], at: Int, start: Celsius?) -> Celsius? {
  if 0 < at <= settings.size { settings[at - 1] } else { start }
}

// The setting is the coolest that could meet the needs, or as near to it as the ramp limit allows.
pub spec fn is_chosen(
  plant: Plant,
  loads: [Load],
  lead_hours: Int,
  last: Int,
  now: Int,
  previous: Celsius?,
  setting: Int,
) -> Bool {
  ramp = plant.ramp_c_per_hour.units
  is_enough = could_meet(plant, loads, lead_hours, last, now, setting)
  is_needed = setting == plant.floor_c.units
    or not could_meet(plant, loads, lead_hours, last, now, setting - 1)
  match previous {
    none => is_enough and is_needed
    some(from) => from.units - ramp <= setting <= from.units + ramp
      and (is_enough or setting == from.units + ramp)
      and (is_needed or setting == from.units - ramp)
  }
}

// The plant holds its start until the trial begins, and every other setting is chosen in its hour.
pub spec fn is_steered(
  schedule: Schedule,
  plant: Plant,
  loads: [Load],
  hours: Int,
  forecast: Forecast?,
  start: Celsius?,
) -> Bool {
  Schedule { lead_hours, settings } = schedule
  hours > 0
    and settings.size == lead_hours + hours
    and stays_in_range(settings, plant)
    and (every load in loads { load.needs.size == hours and load.delay <= lead_hours * 60 })
    and every at in 0..settings.size {
      if at < lead_hours and start is some(held) {
        settings[at] == held
      } else {
        is_chosen(
          plant,
          loads,
          lead_hours,
          last_known(forecast, at - lead_hours, hours),
          at,
          held_before(settings, at, start),
          settings[at].units,
        )
      }
    }
}

// Each choice could meet the needs, or else is as far up as the ramp limit allows. Unlike
// `is_steered`, this lets the plant be hotter than it has to be.
pub spec fn heats_in_time(
  schedule: Schedule,
  plant: Plant,
  loads: [Load],
  hours: Int,
  forecast: Forecast?,
  start: Celsius?,
) -> Bool {
  Schedule { lead_hours, settings } = schedule
  hours > 0
    and settings.size == lead_hours + hours
    and (every load in loads { load.needs.size == hours and load.delay <= lead_hours * 60 })
    and every at in 0..settings.size {
      last = last_known(forecast, at - lead_hours, hours)
      if at < lead_hours and start is some(held) {
        settings[at] == held
      } else {
        could_meet(plant, loads, lead_hours, last, at, settings[at].units)
          or held_before(settings, at, start) is some(from)
            and settings[at] == from + plant.ramp_c_per_hour
      }
    }
}

// Every pipe is full of the start, and the first choice is within the ramp limit of it.
pub spec fn starts_from(schedule: Schedule, plant: Plant, start: Celsius) -> Bool {
  Schedule { lead_hours, settings } = schedule
  lead_hours < settings.size
    and -plant.ramp_c_per_hour <= settings[lead_hours] - start <= plant.ramp_c_per_hour
    and every at in 0..lead_hours { settings[at] == start }
}

pub spec fn keeps_limits(schedule: Schedule, plant: Plant, start: Celsius?) -> Bool {
  stays_in_range(schedule.settings, plant)
    and obeys_ramp(schedule.settings, plant.ramp_c_per_hour)
    and if start is some(held) { starts_from(schedule, plant, held) }
}

// The delays are the same, and so are the needs up to and including the hour `last`.
pub spec fn are_alike_until(loads: [Load], others: [Load], last: Int) -> Bool {
  loads.size == others.size and every at in 0..loads.size {
    loads[at].delay == others[at].delay
      and loads[at].needs.size == others[at].needs.size
      and every hour in 0..min(last + 1, loads[at].needs.size) {
        loads[at].needs[hour] == others[at].needs[hour]
      }
  }
}
