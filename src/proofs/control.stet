// What follows from the rules in specs/control.stet, and why `steer` keeps them.
part of control

// If two trials have the same needs as far as the plant knows them `now`, then whatever comes
// later, it has made the same choices up to and including this one.
pub proof fn unknown_weather_is_ignored(
  one: Schedule,
  other: Schedule,
  plant: Plant,
  loads: [Load],
  other_loads: [Load],
  hours: Size,
  forecast: Forecast?,
  start: Celsius?,
  now: Size,
) {
  require is_steered(one, plant, loads, hours, forecast, start) and one.starts_just_in_time(loads)
  require is_steered(other, plant, other_loads, hours, forecast, start)
    and other.starts_just_in_time(other_loads)
  require now < one.settings.size
  require are_alike_until(loads, other_loads, last_known(forecast, now - one.lead_hours, hours))
  claim one.lead_hours == other.lead_hours
  claim every at in 0..=now { one.settings[at] == other.settings[at] }

  last = last_known(forecast, now - one.lead_hours, hours)
  if now > 0 {
    unknown_weather_is_ignored(
      one,
      other,
      plant,
      loads,
      other_loads,
      hours,
      forecast,
      start,
      now - 1,
    )
  }

  alike_needs_are_met_alike(
    plant,
    loads,
    other_loads,
    one.lead_hours,
    last,
    now,
    one.settings[now].units,
    other.settings[now].units - 1,
  )
  alike_needs_are_met_alike(
    plant,
    other_loads,
    loads,
    one.lead_hours,
    last,
    now,
    other.settings[now].units,
    one.settings[now].units - 1,
  )
}

proof fn alike_needs_are_met_alike(
  plant: Plant,
  loads: [Load],
  others: [Load],
  lead_hours: Int,
  last: Int,
  now: Int,
  cooler: Int,
  hotter: Int,
) {
  require are_alike_until(loads, others, last)
  claim if cooler <= hotter and could_meet(plant, loads, lead_hours, last, now, cooler) {
    could_meet(plant, others, lead_hours, last, now, hotter)
  }
}

// Take any need that the plant knows `now`, and any rival that takes over then and keeps the same
// limits. The plant meets that need, or sends water at least as hot as the rival's.
pub proof fn known_need_is_not_missed(
  schedule: Schedule,
  rival: Schedule,
  plant: Plant,
  loads: [Load],
  hours: Size,
  forecast: Forecast?,
  start: Celsius?,
  now: Size,
  substation: Size,
  minute: Size,
) {
  require heats_in_time(schedule, plant, loads, hours, forecast, start)
  require rival.lead_hours == schedule.lead_hours and rival.settings.size == schedule.settings.size
  require keeps_limits(rival, plant, start) and now < rival.settings.size
  require every at in 0..now { rival.settings[at] == schedule.settings[at] }
  require substation < loads.size
  require minute / 60 <= last_known(forecast, now - schedule.lead_hours, hours)
  claim schedule.sent_for(loads[substation], minute)
    >= min(loads[substation].needs[minute / 60], rival.sent_for(loads[substation], minute))

  sent = sent_at(schedule.lead_hours, loads[substation], minute)
  if sent >= now {
    keeps_pace(schedule, rival, plant, loads, hours, forecast, start, now, substation, minute, sent)
  }
}

// In each hour until a known need's water leaves, the plant can still reach that need, or it has
// ramped up as fast as any rival.
proof fn keeps_pace(
  schedule: Schedule,
  rival: Schedule,
  plant: Plant,
  loads: [Load],
  hours: Size,
  forecast: Forecast?,
  start: Celsius?,
  now: Size,
  substation: Size,
  minute: Size,
  at: Int,
) {
  require heats_in_time(schedule, plant, loads, hours, forecast, start)
  require rival.lead_hours == schedule.lead_hours and rival.settings.size == schedule.settings.size
  require keeps_limits(rival, plant, start) and now < rival.settings.size
  require every earlier in 0..now { rival.settings[earlier] == schedule.settings[earlier] }
  require substation < loads.size
  require minute / 60 <= last_known(forecast, now - schedule.lead_hours, hours)
  require now <= at <= sent_at(schedule.lead_hours, loads[substation], minute)
  claim schedule.settings[at] >= rival.settings[at]
    or ramped(
      plant,
      schedule.settings[at].units,
      sent_at(schedule.lead_hours, loads[substation], minute) - at,
    ) >= wanted(plant, loads[substation], minute / 60)

  if at > now {
    keeps_pace(
      schedule,
      rival,
      plant,
      loads,
      hours,
      forecast,
      start,
      now,
      substation,
      minute,
      at - 1,
    )
  }
}

// The rest shows that the outlook that `aims_for` keeps gives the aim that the rule asks for.

// The outlook is hot enough for this load in each of the trial's first `known` hours.
spec fn covers(outlook: [Celsius], plant: Plant, load: Load, lead_hours: Int, known: Int) -> Bool {
  every minute in 0..known * 60 {
    0 <= sent_at(lead_hours, load, minute) < outlook.size
      and outlook[sent_at(lead_hours, load, minute)].units >= wanted(plant, load, minute / 60)
  }
}

// From anything cooler than this setting, the plant would miss a known need of this load.
spec fn calls_for(
  plant: Plant,
  load: Load,
  lead_hours: Int,
  known: Int,
  at: Int,
  setting: Int,
) -> Bool {
  any minute in 0..known * 60 {
    sent_at(lead_hours, load, minute) >= at
      and ramped(plant, setting, sent_at(lead_hours, load, minute) - at)
        <= wanted(plant, load, minute / 60)
  }
}

spec fn is_called_for(
  plant: Plant,
  loads: [Load],
  lead_hours: Int,
  known: Int,
  at: Int,
  setting: Int,
) -> Bool {
  setting == plant.floor_c.units
    or any load in loads { calls_for(plant, load, lead_hours, known, at, setting) }
}

spec fn is_all_called_for(
  outlook: [Celsius],
  plant: Plant,
  loads: [Load],
  lead_hours: Int,
  known: Int,
) -> Bool {
  every at in 0..outlook.size {
    is_called_for(plant, loads, lead_hours, known, at, outlook[at].units)
  }
}

spec fn is_climbable(outlook: [Celsius], plant: Plant, now: Size) -> Bool {
  every at in now + 1..outlook.size { outlook[at] - outlook[at - 1] <= plant.ramp_c_per_hour }
}

spec fn arrives_past_forecast(load: Load, hour: Int, known: Int) -> Bool {
  known <= hour + load.delay.ceil_div(60) and hour + load.delay / 60 < load.needs.size
}

spec fn is_highest_expected(
  plant: Plant,
  loads: [Load],
  hour: Int,
  known: Int,
  highest: Celsius,
) -> Bool {
  (every load in loads {
    if arrives_past_forecast(load, hour, known) { highest.units >= wanted(plant, load, known - 1) }
  })
    and (highest == plant.floor_c or any load in loads {
      arrives_past_forecast(load, hour, known) and highest.units == wanted(plant, load, known - 1)
    })
}

proof fn early_heat_is_called_for(
  before: [Celsius],
  after: [Celsius],
  plant: Plant,
  loads: [Load],
  lead_hours: Int,
  known: Int,
  from: Size,
) {
  require is_raised_for_ramp(before, after, plant.ramp_c_per_hour) and stays_in_range(before, plant)
  require is_all_called_for(before, plant, loads, lead_hours, known)
  claim every at in from..after.size {
    is_called_for(plant, loads, lead_hours, known, at, after[at].units)
  }

  decreases after.size - from

  if from < after.size {
    early_heat_is_called_for(before, after, plant, loads, lead_hours, known, from + 1)
  }
}

proof fn climbs(outlook: [Celsius], plant: Plant, now: Size, at: Int) {
  require is_climbable(outlook, plant, now) and now <= at < outlook.size
  claim ramped(plant, outlook[now].units, at - now) >= outlook[at].units

  if at > now { climbs(outlook, plant, now, at - 1) }
}

proof fn outlook_gives_aim(
  outlook: [Celsius],
  plant: Plant,
  loads: [Load],
  lead_hours: Size,
  known: Size,
  now: Size,
  expected: Celsius,
) {
  require now < outlook.size and known > 0 and expected >= plant.floor_c
  require every load in loads { known <= load.needs.size and load.delay <= lead_hours * 60 }
  require every load in loads { covers(outlook, plant, load, lead_hours, known) }
  require is_called_for(plant, loads, lead_hours, known, now, outlook[now].units)
  require is_climbable(outlook, plant, now)
  require is_highest_expected(plant, loads, now - lead_hours, known, expected)
  claim is_chosen(plant, loads, lead_hours, known - 1, now, none, max(outlook[now], expected).units)

  aim = max(outlook[now], expected).units
  prove every load in loads {
    every minute in 0..load.needs.size * 60 {
      if sent_at(lead_hours, load, minute) >= now {
        ramped(plant, aim, sent_at(lead_hours, load, minute) - now)
          >= wanted(plant, load, min(minute / 60, known - 1))
      }
    }
  } by {
    aim_meets(outlook, plant, load, lead_hours, known, now, aim, minute)
  }

  prove every load in loads {
    if arrives_past_forecast(load, now - lead_hours, known) {
      not could_meet(plant, loads, lead_hours, known - 1, now, wanted(plant, load, known - 1) - 1)
    }
  } by {
    minute = max((now - lead_hours) * 60 + load.delay, (known - 1) * 60 + 59)
    prove sent_at(lead_hours, load, minute) == now
  }
}

// A need past the forecast is the same as the last known one. So it's met if that one has yet to
// leave, and otherwise its water is already leaving.
proof fn aim_meets(
  outlook: [Celsius],
  plant: Plant,
  load: Load,
  lead_hours: Size,
  known: Size,
  now: Size,
  aim: Int,
  minute: Int,
) {
  require now < outlook.size and 0 < known <= load.needs.size and load.delay <= lead_hours * 60
  require covers(outlook, plant, load, lead_hours, known) and is_climbable(outlook, plant, now)
  require aim >= outlook[now].units and 0 <= minute < load.needs.size * 60
  require if arrives_past_forecast(load, now - lead_hours, known) {
    aim >= wanted(plant, load, known - 1)
  }

  claim if sent_at(lead_hours, load, minute) >= now {
    ramped(plant, aim, sent_at(lead_hours, load, minute) - now)
      >= wanted(plant, load, min(minute / 60, known - 1))
  }

  sent = sent_at(lead_hours, load, min(minute, known * 60 - 1))
  if sent >= now { climbs(outlook, plant, now, sent) }
}

proof fn nearest_is_chosen(
  plant: Plant,
  loads: [Load],
  lead_hours: Int,
  last: Int,
  now: Int,
  aim: Celsius,
  previous: Celsius?,
) {
  require is_chosen(plant, loads, lead_hours, last, now, none, aim.units)
  require if previous is some(from) { from >= plant.floor_c }
  claim is_chosen(
    plant,
    loads,
    lead_hours,
    last,
    now,
    previous,
    move_toward(aim, previous, plant.ramp_c_per_hour).units,
  )
}
