// A plant that chooses its setting afresh each hour, from what it knows by then.
part proofs/control

import ./network { Plant }
import ./schedule { Load, Schedule, lead_hours_for, obeys_ramp, stays_in_range }
import ./units { Celsius, Difference }

// How many hours ahead the plant knows its needs.
pub type Forecast = Int where 0 <= it <= 240

// What holds a real control room back. With no forecast it knows every hour, and with no start it
// begins early, at whatever setting suits it.
pub data Handicap { forecast: Forecast? = none, start: Celsius? = none }

pub fn Handicap.is_empty(self) -> Bool { @forecast is none and @start is none }

pub fn Handicap.suits(self, plant: Plant) -> Bool {
  start = @start else return true
  plant.floor_c <= start <= plant.ceiling_c
}

// The last of the trial's hours that the plant knows as it chooses for `hour`.
pub spec fn last_known(forecast: Forecast?, hour: Int, hours: Int) -> Int {
  ahead = forecast else return hours - 1
  if hour + ahead < 0 { 0 } else { min(hour + ahead, hours - 1) }
}

// The place in the schedule of the water that arrives in this minute of the trial.
pub spec fn sent_at(lead_hours: Int, load: Load, minute: Int) -> Int {
  (lead_hours * 60 + minute - load.delay) / 60
}

// In hundredths of a degree, a need as the plant counts it.
pub spec fn wanted(plant: Plant, load: Load, hour: Int) -> Int {
  if 0 <= hour < load.needs.size { min(load.needs[hour].units, plant.ceiling_c.units) } else { 0 }
}

// In hundredths of a degree, where the plant gets to by ramping up for so many hours.
pub spec fn ramped(plant: Plant, setting: Int, hours: Int) -> Int {
  setting + hours * plant.ramp_c_per_hour.units
}

// From this setting, the plant could ramp to every known or expected need whose water leaves `now`
// or later.
pub spec fn could_meet(
  plant: Plant,
  loads: [Load],
  lead_hours: Int,
  last: Int,
  now: Int,
  setting: Int,
) -> Bool {
  every load in loads {
    every minute in 0..load.needs.size * 60 {
      if sent_at(lead_hours, load, minute) >= now {
        ramped(plant, setting, sent_at(lead_hours, load, minute) - now)
          >= wanted(plant, load, min(minute / 60, last))
      }
    }
  }
}

// The setting that a choice has to stay within the ramp limit of, if there is one.
pub spec fn held_before(settings: [Celsius], at: Int, start: Celsius?) -> Celsius? {
  if 0 < at <= settings.size { settings[at - 1] } else { start }
}

// The setting is the coolest that could meet the needs, or as near to it as the ramp limit allows.
pub spec fn is_chosen(
  plant: Plant,
  loads: [Load],
  lead_hours: Int,
  last: Int,
  now: Int,
  previous: Celsius?,
  setting: Int,
) -> Bool {
  ramp = plant.ramp_c_per_hour.units
  is_enough = could_meet(plant, loads, lead_hours, last, now, setting)
  is_needed = setting == plant.floor_c.units
    or not could_meet(plant, loads, lead_hours, last, now, setting - 1)
  match previous {
    none => is_enough and is_needed
    some(from) => from.units - ramp <= setting <= from.units + ramp
      and (is_enough or setting == from.units + ramp)
      and (is_needed or setting == from.units - ramp)
  }
}

// The plant holds its start until the trial begins, and every other setting is chosen in its hour.
pub spec fn is_steered(
  schedule: Schedule,
  plant: Plant,
  loads: [Load],
  hours: Int,
  handicap: Handicap,
) -> Bool {
  Schedule { lead_hours, settings } = schedule
  hours > 0
    and settings.size == lead_hours + hours
    and stays_in_range(settings, plant)
    and (every load in loads { load.needs.size == hours and load.delay <= lead_hours * 60 })
    and every at in 0..settings.size {
      if at < lead_hours and handicap.start is some(start) {
        settings[at] == start
      } else {
        is_chosen(
          plant,
          loads,
          lead_hours,
          last_known(handicap.forecast, at - lead_hours, hours),
          at,
          held_before(settings, at, handicap.start),
          settings[at].units,
        )
      }
    }
}

// Each choice could meet the needs, or else is as far up as the ramp limit allows. Unlike
// `is_steered`, this lets the plant be hotter than it has to be.
pub spec fn heats_in_time(
  schedule: Schedule,
  plant: Plant,
  loads: [Load],
  hours: Int,
  handicap: Handicap,
) -> Bool {
  Schedule { lead_hours, settings } = schedule
  hours > 0
    and settings.size == lead_hours + hours
    and (every load in loads { load.needs.size == hours and load.delay <= lead_hours * 60 })
    and every at in 0..settings.size {
      last = last_known(handicap.forecast, at - lead_hours, hours)
      if at < lead_hours and handicap.start is some(start) {
        settings[at] == start
      } else {
        could_meet(plant, loads, lead_hours, last, at, settings[at].units)
          or held_before(settings, at, handicap.start) is some(from)
            and settings[at] == from + plant.ramp_c_per_hour
      }
    }
}

// Every pipe is full of the start, and the first choice is within the ramp limit of it.
pub spec fn starts_from(schedule: Schedule, plant: Plant, start: Celsius) -> Bool {
  Schedule { lead_hours, settings } = schedule
  lead_hours < settings.size
    and -plant.ramp_c_per_hour <= settings[lead_hours] - start <= plant.ramp_c_per_hour
    and every at in 0..lead_hours { settings[at] == start }
}

pub spec fn keeps_limits(schedule: Schedule, plant: Plant, start: Celsius?) -> Bool {
  stays_in_range(schedule.settings, plant)
    and obeys_ramp(schedule.settings, plant.ramp_c_per_hour)
    and if start is some(held) { starts_from(schedule, plant, held) }
}

// If two trials have the same needs as far as the plant knows them `now`, then whatever comes
// later, it has made the same choices up to and including this one.
pub proof fn unknown_weather_is_ignored(
  one: Schedule,
  other: Schedule,
  plant: Plant,
  loads: [Load],
  other_loads: [Load],
  hours: Size,
  handicap: Handicap,
  now: Size,
) {
  require is_steered(one, plant, loads, hours, handicap) and one.starts_just_in_time(loads)
  require is_steered(other, plant, other_loads, hours, handicap)
    and other.starts_just_in_time(other_loads)
  require now < one.settings.size
  require are_alike_until(
    loads,
    other_loads,
    last_known(handicap.forecast, now - one.lead_hours, hours),
  )
  claim one.lead_hours == other.lead_hours
  claim every at in 0..=now { one.settings[at] == other.settings[at] }

  last = last_known(handicap.forecast, now - one.lead_hours, hours)
  if now > 0 {
    unknown_weather_is_ignored(one, other, plant, loads, other_loads, hours, handicap, now - 1)
  }

  alike_needs_are_met_alike(
    plant,
    loads,
    other_loads,
    one.lead_hours,
    last,
    now,
    one.settings[now].units,
    other.settings[now].units - 1,
  )
  alike_needs_are_met_alike(
    plant,
    other_loads,
    loads,
    one.lead_hours,
    last,
    now,
    other.settings[now].units,
    one.settings[now].units - 1,
  )
}

pub spec fn are_alike_until(loads: [Load], others: [Load], last: Int) -> Bool {
  loads.size == others.size and every at in 0..loads.size {
    loads[at].delay == others[at].delay
      and loads[at].needs.size == others[at].needs.size
      and every hour in 0..min(last + 1, loads[at].needs.size) {
        loads[at].needs[hour] == others[at].needs[hour]
      }
  }
}

// Take any need that the plant knows `now`, and any rival that takes over then and keeps the same
// limits. The plant meets that need, or sends water at least as hot as the rival's.
pub proof fn known_need_is_not_missed(
  schedule: Schedule,
  rival: Schedule,
  plant: Plant,
  loads: [Load],
  hours: Size,
  handicap: Handicap,
  now: Size,
  substation: Size,
  minute: Size,
) {
  require heats_in_time(schedule, plant, loads, hours, handicap)
  require rival.lead_hours == schedule.lead_hours and rival.settings.size == schedule.settings.size
  require keeps_limits(rival, plant, handicap.start) and now < rival.settings.size
  require every at in 0..now { rival.settings[at] == schedule.settings[at] }
  require substation < loads.size
  require minute / 60 <= last_known(handicap.forecast, now - schedule.lead_hours, hours)
  claim schedule.sent_for(loads[substation], minute)
    >= min(loads[substation].needs[minute / 60], rival.sent_for(loads[substation], minute))

  sent = sent_at(schedule.lead_hours, loads[substation], minute)
  if sent >= now {
    keeps_pace(schedule, rival, plant, loads, hours, handicap, now, substation, minute, sent)
  }
}

// Returns the settings that the plant chooses, hour by hour.
pub fn steer(plant: Plant, loads: [Load], hours: Size, handicap: Handicap) -> Schedule {
  require hours > 0 and handicap.suits(plant)
  require every load in loads { load.needs.size == hours }
  claim is_steered(result, plant, loads, hours, handicap)
  claim heats_in_time(result, plant, loads, hours, handicap)
  claim keeps_limits(result, plant, handicap.start)
  claim result.starts_just_in_time(loads)

  lead_hours = lead_hours_for(loads)
  aims = aims_for(plant, loads, lead_hours, hours, handicap.forecast)

  var settings = match handicap.start {
    some(start) => List<Celsius>.filled(lead_hours, start)
    none => List<Celsius>()
  }

  var previous = handicap.start
  for at in settings.size..aims.size {
    invariant settings.size == at and previous == held_before(settings, at, handicap.start)

    // The settings so far are in range,
    invariant stays_in_range(settings, plant)

    // and each is the start, or was chosen by the rule.
    invariant every done in 0..at {
      if done < lead_hours and handicap.start is some(start) {
        settings[done] == start
      } else {
        is_chosen(
          plant,
          loads,
          lead_hours,
          last_known(handicap.forecast, done - lead_hours, hours),
          done,
          held_before(settings, done, handicap.start),
          settings[done].units,
        )
      }
    }

    setting = move_toward(aims[at], previous, plant.ramp_c_per_hour)
    proof nearest_is_chosen(
      plant,
      loads,
      lead_hours,
      last_known(handicap.forecast, at - lead_hours, hours),
      at,
      aims[at],
      previous,
    )
    settings.push(setting)
    previous = setting
  }

  Schedule { lead_hours, settings }
}

fn move_toward(aim: Celsius, previous: Celsius?, ramp: Difference) -> Celsius {
  from = previous else return aim
  if aim > from + ramp { from + ramp } else if aim < from - ramp { from - ramp } else { aim }
}

// How many of the trial's hours the plant knows as it chooses for `hour`, which is negative before
// the trial.
fn hours_known(forecast: Forecast?, hour: Int, hours: Size) -> Size {
  ahead = forecast else return hours
  min(max(hour + ahead, 0) + 1, hours)
}

// Returns the plant's aim in each hour of the schedule. Each need is only looked at once, as it
// becomes known, so an hour's work is the substations plus the forecast, and not their product.
fn aims_for(
  plant: Plant,
  loads: [Load],
  lead_hours: Size,
  hours: Size,
  forecast: Forecast?,
) -> List<Celsius> {
  proved require hours > 0
  proved require every load in loads { load.needs.size == hours and load.delay <= lead_hours * 60 }
  claim result.size == lead_hours + hours and stays_in_range(result, plant)
  claim every at in 0..result.size {
    is_chosen(
      plant,
      loads,
      lead_hours,
      last_known(forecast, at - lead_hours, hours),
      at,
      none,
      result[at].units,
    )
  }

  // For this hour and each later one, what the aim would be if only the known needs counted.
  var outlook = List<Celsius>.filled(lead_hours + hours, plant.floor_c)
  var known: Size = 0, aims = List<Celsius>()
  for now in 0..lead_hours + hours {
    invariant known <= last_known(forecast, now - lead_hours, hours) + 1

    // The outlook is hot enough for every known need,
    invariant every load in loads { covers(outlook, plant, load, lead_hours, known) }

    // the ramp can climb it from here on,
    invariant is_climbable(outlook, plant, now)

    // and it's nowhere hotter than some known need calls for.
    invariant is_all_called_for(outlook, plant, loads, lead_hours, known)

    known_now = hours_known(forecast, now - lead_hours, hours)
    if known_now > known {
      learn(edit outlook, plant, loads, lead_hours, known, known_now)
      spec learned = outlook
      heat_early(edit outlook, plant, now, lead_hours + known_now)
      proof early_heat_is_called_for(learned, outlook, plant, loads, lead_hours, known_now, 0)
      known = known_now
    }

    expected = expected_now(plant, loads, now - lead_hours, known)
    proof outlook_gives_aim(outlook, plant, loads, lead_hours, known, now, expected)
    aims.push(max(outlook[now], expected))
  }

  aims
}

// Takes in the needs of the hours from `known` up to `known_now`.
fn learn(
  edit outlook: List<Celsius>,
  plant: Plant,
  loads: [Load],
  lead_hours: Size,
  known: Size,
  known_now: Size,
) {
  proved require known <= known_now and stays_in_range(outlook, plant)
  proved require every load in loads {
    known_now <= load.needs.size and load.delay <= lead_hours * 60
  }

  proved require lead_hours + known_now <= outlook.size
  proved require every load in loads { covers(outlook, plant, load, lead_hours, known) }
  proved require is_all_called_for(outlook, plant, loads, lead_hours, known)
  claim outlook.size == (old outlook).size and stays_in_range(outlook, plant)
  claim every load in loads { covers(outlook, plant, load, lead_hours, known_now) }
  claim is_all_called_for(outlook, plant, loads, lead_hours, known_now)

  for load in loads {
    raise_for_hours(edit outlook, plant, load, lead_hours, known, known_now)
  }
}

// Raises the one or two hours in which the water for each of these needs leaves the plant.
fn raise_for_hours(
  edit outlook: List<Celsius>,
  plant: Plant,
  load: Load,
  lead_hours: Size,
  from: Size,
  end: Size,
) {
  proved require from <= end <= load.needs.size and load.delay <= lead_hours * 60
  proved require lead_hours + end <= outlook.size and covers(outlook, plant, load, lead_hours, from)
  claim outlook.size == (old outlook).size and covers(outlook, plant, load, lead_hours, end)
  claim every at in 0..outlook.size {
    outlook[at] == (old outlook)[at]
      or (old outlook)[at] < outlook[at] <= plant.ceiling_c
        and calls_for(plant, load, lead_hours, end, at, outlook[at].units)
  }

  for hour in from..end {
    need = min(load.needs[hour], plant.ceiling_c)
    first = lead_hours + hour - load.delay.ceil_div(60)
    last = lead_hours + hour - load.delay / 60

    // They're the settings that reach the substation in this hour's first and last minutes.
    prove first == sent_at(lead_hours, load, hour * 60)
    prove last == sent_at(lead_hours, load, hour * 60 + 59)

    outlook[first] = max(outlook[first], need)
    outlook[last] = max(outlook[last], need)
  }
}

// Raises each hour from `now` up to `end`, so that the ramp can reach the next one from it.
fn heat_early(edit outlook: List<Celsius>, plant: Plant, now: Size, end: Size) {
  proved require end <= outlook.size and stays_in_range(outlook, plant)
  proved require every at in end..outlook.size { outlook[at] == plant.floor_c }
  claim outlook.size == (old outlook).size and stays_in_range(outlook, plant)
  claim is_climbable(outlook, plant, now)
  claim is_raised_for_ramp(old outlook, outlook, plant)

  ramp = plant.ramp_c_per_hour
  for at in reverse now + 1..end {
    // No hour has been raised further than the ramp calls for.
    invariant is_raised_for_ramp(old outlook, outlook, plant) and stays_in_range(outlook, plant)
    invariant every left in 0..at - 1 { outlook[left] == (old outlook)[left] }
    invariant every later in end..outlook.size { outlook[later] == plant.floor_c }

    if outlook[at - 1] < outlook[at] - ramp { outlook[at - 1] = outlook[at] - ramp }
  }
}

// The setting that's called for by water that leaves in `hour` and arrives past the forecast. Water
// that leaves later is expected to meet the same need, so it can't raise the aim any further.
fn expected_now(plant: Plant, loads: [Load], hour: Int, known: Size) -> Celsius {
  proved require known > 0 and every load in loads { known <= load.needs.size }
  claim plant.floor_c <= result <= plant.ceiling_c
  claim is_highest_expected(plant, loads, hour, known, result)

  var highest = plant.floor_c
  for load in loads {
    first_arrival = hour + load.delay / 60
    last_arrival = hour + load.delay.ceil_div(60)
    if known <= last_arrival and first_arrival < load.needs.size {
      highest = max(highest, min(load.needs[known - 1], plant.ceiling_c))
    }
  }

  highest
}
