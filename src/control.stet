// A plant that chooses its setting afresh each hour, from what it knows by then. The terms in
// its claims are defined in specs/control.stet.
part specs/control, proofs/control

import ./network { Plant }
import ./schedule {
  Load, Schedule, heat_early, is_raised_for_ramp, lead_hours_for, obeys_ramp, raise_for_needs,
  sent_at, stays_in_range,
}
import ./units { Celsius, Difference }

// How many hours ahead the plant knows its needs.
pub type Forecast = Int where 0 <= it <= 240

pub fn can_start_from(plant: Plant, start: Celsius?) -> Bool {
  held = start else return true
  plant.floor_c <= held <= plant.ceiling_c
}

// Returns the settings that the plant chooses, hour by hour. With no forecast it knows every hour,
// and with no start it begins early, at whatever setting suits it.
pub fn steer(
  plant: Plant,
  loads: [Load],
  hours: Size,
  forecast: Forecast?,
  start: Celsius?,
) -> Schedule {
  require hours > 0 and can_start_from(plant, start)
  require every load in loads { load.needs.size == hours }
  claim is_steered(result, plant, loads, hours, forecast, start)
  claim heats_in_time(result, plant, loads, hours, forecast, start)
  claim keeps_limits(result, plant, start)
  claim result.starts_just_in_time(loads)

  lead_hours = lead_hours_for(loads)
  aims = aims_for(plant, loads, lead_hours, hours, forecast)

  var settings = match start {
    some(held) => List<Celsius>.filled(lead_hours, held)
    none => List<Celsius>()
  }

  var previous = start
  for at in settings.size..aims.size {
    invariant settings.size == at and previous == held_before(settings, at, start)

    // The settings so far are in range,
    invariant stays_in_range(settings, plant)

    // and each is the start, or was chosen by the rule.
    invariant every done in 0..at {
      if done < lead_hours and start is some(held) {
        settings[done] == held
      } else {
        is_chosen(
          plant,
          loads,
          lead_hours,
          last_known(forecast, done - lead_hours, hours),
          done,
          held_before(settings, done, start),
          settings[done].units,
        )
      }
    }

    setting = move_toward(aims[at], previous, plant.ramp_c_per_hour)
    proof nearest_is_chosen(
      plant,
      loads,
      lead_hours,
      last_known(forecast, at - lead_hours, hours),
      at,
      aims[at],
      previous,
    )
    settings.push(setting)
    previous = setting
  }

  Schedule { lead_hours, settings }
}

fn move_toward(aim: Celsius, previous: Celsius?, ramp: Difference) -> Celsius {
  from = previous else return aim
  if aim > from + ramp { from + ramp } else if aim < from - ramp { from - ramp } else { aim }
}

// How many of the trial's hours the plant knows as it chooses for `hour`, which is negative before
// the trial.
fn hours_known(forecast: Forecast?, hour: Int, hours: Size) -> Size {
  ahead = forecast else return hours
  min(max(hour + ahead, 0) + 1, hours)
}

// Returns the plant's aim in each hour of the schedule. Each need is only looked at once, as it
// becomes known, so an hour's work is the substations plus the forecast, and not their product.
fn aims_for(
  plant: Plant,
  loads: [Load],
  lead_hours: Size,
  hours: Size,
  forecast: Forecast?,
) -> List<Celsius> {
  proved require hours > 0
  proved require every load in loads { load.needs.size == hours and load.delay <= lead_hours * 60 }
  claim result.size == lead_hours + hours and stays_in_range(result, plant)
  claim every at in 0..result.size {
    is_chosen(
      plant,
      loads,
      lead_hours,
      last_known(forecast, at - lead_hours, hours),
      at,
      none,
      result[at].units,
    )
  }

  // For this hour and each later one, what the aim would be if only the known needs counted.
  var outlook = List<Celsius>.filled(lead_hours + hours, plant.floor_c)
  var known: Size = 0, aims = List<Celsius>()
  for now in 0..lead_hours + hours {
    invariant known <= last_known(forecast, now - lead_hours, hours) + 1

    // The outlook is hot enough for every known need,
    invariant every load in loads { covers(outlook, plant, load, lead_hours, known) }

    // the ramp can climb it from here on,
    invariant is_climbable(outlook, plant, now)

    // and it's nowhere hotter than some known need calls for.
    invariant is_all_called_for(outlook, plant, loads, lead_hours, known)

    known_now = hours_known(forecast, now - lead_hours, hours)
    if known_now > known {
      learn(edit outlook, plant, loads, lead_hours, known, known_now)
      spec learned = outlook
      heat_early(edit outlook, plant.ramp_c_per_hour, now, lead_hours + known_now)
      proof early_heat_is_called_for(learned, outlook, plant, loads, lead_hours, known_now, 0)
      known = known_now
    }

    expected = expected_now(plant, loads, now - lead_hours, known)
    proof outlook_gives_aim(outlook, plant, loads, lead_hours, known, now, expected)
    aims.push(max(outlook[now], expected))
  }

  aims
}

// Takes in the needs of the hours from `known` up to `known_now`.
fn learn(
  edit outlook: List<Celsius>,
  plant: Plant,
  loads: [Load],
  lead_hours: Size,
  known: Size,
  known_now: Size,
) {
  proved require known <= known_now and stays_in_range(outlook, plant)
  proved require every load in loads {
    known_now <= load.needs.size and load.delay <= lead_hours * 60
  }

  proved require lead_hours + known_now <= outlook.size
  proved require every load in loads { covers(outlook, plant, load, lead_hours, known) }
  proved require is_all_called_for(outlook, plant, loads, lead_hours, known)
  claim outlook.size == (old outlook).size and stays_in_range(outlook, plant)
  claim every load in loads { covers(outlook, plant, load, lead_hours, known_now) }
  claim is_all_called_for(outlook, plant, loads, lead_hours, known_now)

  for load in loads {
    raise_for_needs(edit outlook, lead_hours, load, plant.ceiling_c, known, known_now)
  }
}

// The setting that's called for by water that leaves in `hour` and arrives past the forecast. Water
// that leaves later is expected to meet the same need, so it can't raise the aim any further.
fn expected_now(plant: Plant, loads: [Load], hour: Int, known: Size) -> Celsius {
  proved require known > 0 and every load in loads { known <= load.needs.size }
  claim plant.floor_c <= result <= plant.ceiling_c
  claim is_highest_expected(plant, loads, hour, known, result)

  var highest = plant.floor_c
  for load in loads {
    travel = load.travel()
    if known <= hour + travel.most_hours and hour + travel.fewest_hours < load.needs.size {
      highest = max(highest, min(load.needs[known - 1], plant.ceiling_c))
    }
  }

  highest
}
