// A plant that hedges by running hotter than it otherwise would.
import ./control { Forecast, heats_in_time, keeps_limits, ramped }
import ./network { Plant }
import ./schedule { Load, Schedule, is_nowhere_hotter }
import ./units { Celsius, Degrees }

pub type Margin = Degrees where 0 <= it <= 20

// In hundredths of a degree, the hottest that the plant can be in this hour of the trial.
pub spec fn hottest(plant: Plant, start: Celsius?, hour: Int) -> Int {
  held = start else return plant.ceiling_c.units
  if hour < 0 {
    held.units
  } else {
    min(plant.ceiling_c.units, ramped(plant, held.units, hour + 1))
  }
}

// Each setting is hotter by the whole margin, unless the plant can't be that hot by then.
pub spec fn has_margin(
  schedule: Schedule,
  without: Schedule,
  plant: Plant,
  start: Celsius?,
  margin: Margin,
) -> Bool {
  schedule.lead_hours == without.lead_hours
    and schedule.settings.size == without.settings.size
    and every at in 0..without.settings.size {
      schedule.settings[at].units == min(
        without.settings[at].units + margin.units,
        hottest(plant, start, at - without.lead_hours),
      )
    }
}

// A margin uses no later setting, so it adds nothing to what the plant knows of the weather.
pub proof fn margin_adds_no_foresight(
  one: Schedule,
  other: Schedule,
  without: Schedule,
  other_without: Schedule,
  plant: Plant,
  start: Celsius?,
  margin: Margin,
  now: Size,
) {
  require has_margin(one, without, plant, start, margin)
  require has_margin(other, other_without, plant, start, margin)
  require without.lead_hours == other_without.lead_hours
  require now < without.settings.size and now < other_without.settings.size
  require every at in 0..=now { without.settings[at] == other_without.settings[at] }
  claim every at in 0..=now { one.settings[at] == other.settings[at] }
}

// Where the schedule without the margin climbs at the ramp limit, so does the hotter one, until
// it's at the ceiling.
pub proof fn margin_heats_in_time(
  schedule: Schedule,
  without: Schedule,
  plant: Plant,
  loads: [Load],
  hours: Size,
  forecast: Forecast?,
  start: Celsius?,
  margin: Margin,
) {
  require has_margin(schedule, without, plant, start, margin)
  require is_nowhere_hotter(without.settings, schedule.settings)
  require heats_in_time(without, plant, loads, hours, forecast, start)
  claim heats_in_time(schedule, plant, loads, hours, forecast, start)
}

// Makes each setting that the plant chose hotter by the margin, as far as its ceiling and its ramp
// limit allow. The water that a start leaves in the pipes wasn't chosen.
pub fn add_margin(without: Schedule, plant: Plant, start: Celsius?, margin: Margin) -> Schedule {
  proved require keeps_limits(without, plant, start)
  claim has_margin(result, without, plant, start, margin)
  claim keeps_limits(result, plant, start)
  claim is_nowhere_hotter(without.settings, result.settings)

  var settings = without.settings, previous = start
  first_choice = if start is none { 0 } else { without.lead_hours }
  for at in first_choice..settings.size {
    var setting: Celsius = min(without.settings[at] + margin, plant.ceiling_c)
    if previous is some(from) { setting = min(setting, from + plant.ramp_c_per_hour) }
    settings[at] = setting
    previous = setting
  }

  Schedule { lead_hours: without.lead_hours, settings }
}
