// The plant's supply temperature. It's set at the top of each hour, and held for that hour.
import ./network { Plant }
import ./units { Celsius, Delay, Difference }

// What one substation asks of the plant: a need for each hour of the trial, one delay away.
pub data Load { delay: Delay, needs: List<Celsius> }

// The water that's sent in one hour arrives during two, which are this many hours later. They're
// the same hour if the delay is whole hours.
pub data Travel { fewest_hours: Size, most_hours: Size }

pub fn Load.travel(self) -> Travel {
  Travel { fewest_hours: @delay / 60, most_hours: @delay.ceil_div(60) }
}

// The settings begin `lead_hours` before the trial, when its first water leaves the plant.
pub data Schedule { lead_hours: Size, settings: List<Celsius> }

// Minute 0 is the start of the trial, so the lead has negative minutes.
pub fn Schedule.setting_at(self, minute: Int) -> Celsius {
  @settings[@lead_hours + minute.floor_div(60)]
}

// The place in the schedule of the water that arrives in this minute of the trial.
pub spec fn sent_at(lead_hours: Int, load: Load, minute: Int) -> Int {
  (lead_hours * 60 + minute - load.delay) / 60
}

// The plant's setting one delay before this minute.
pub spec fn Schedule.sent_for(self, load: Load, minute: Int) -> Celsius {
  @settings[(@lead_hours * 60 + minute - load.delay) / 60]
}

pub spec fn stays_in_range(settings: [Celsius], plant: Plant) -> Bool {
  every at in 0..settings.size { plant.floor_c <= settings[at] <= plant.ceiling_c }
}

pub spec fn obeys_ramp(settings: [Celsius], ramp: Difference) -> Bool {
  every at in 1..settings.size { -ramp <= settings[at] - settings[at - 1] <= ramp }
}

// In every minute of the trial, the water that arrives is as hot as the need, or as the ceiling.
pub spec fn serves(settings: [Celsius], lead_hours: Int, load: Load, ceiling: Celsius) -> Bool {
  load.delay <= lead_hours * 60
    and settings.size == lead_hours + load.needs.size
    and every minute in 0..load.needs.size * 60 {
      settings[(lead_hours * 60 + minute - load.delay) / 60]
        >= min(load.needs[minute / 60], ceiling)
    }
}

pub spec fn is_nowhere_hotter(settings: [Celsius], other: [Celsius]) -> Bool {
  settings.size == other.size and every at in 0..settings.size { settings[at] <= other[at] }
}

// Each hour is as it was, or was raised to one ramp below the next.
pub spec fn is_raised_for_ramp(before: [Celsius], after: [Celsius], ramp: Difference) -> Bool {
  before.size == after.size and every at in 0..after.size {
    after[at] == before[at]
      or after[at] > before[at] and at + 1 < after.size and after[at] == after[at + 1] - ramp
  }
}

// No schedule for the same hours that keeps the plant's limits and serves every load is cooler in
// any hour.
pub spec fn Schedule.is_coolest(self, plant: Plant, loads: [Load]) -> Bool {
  every rival: List<Celsius> {
    if rival.size == @settings.size
        and stays_in_range(rival, plant)
        and obeys_ramp(rival, plant.ramp_c_per_hour)
        and every load in loads { serves(rival, @lead_hours, load, plant.ceiling_c) } {
      is_nowhere_hotter(@settings, rival)
    }
  }
}

// If it started an hour later, some pipe wouldn't be full when the trial begins.
pub spec fn Schedule.starts_just_in_time(self, loads: [Load]) -> Bool {
  @lead_hours == 0 or any load in loads { load.delay > (@lead_hours - 1) * 60 }
}

// The whole hours that it takes to fill the longest pipe.
pub fn lead_hours_for(loads: [Load]) -> Size {
  claim every load in loads { load.delay <= result * 60 }
  claim result == 0 or any load in loads { load.delay > (result - 1) * 60 }

  var lead_hours: Size = 0
  for load in loads { lead_hours = max(lead_hours, load.travel().most_hours) }
  lead_hours
}

// Returns the coolest schedule that meets every need, or runs at the ceiling for one that's above
// it.
pub fn plan(plant: Plant, loads: [Load], hours: Size) -> Schedule {
  require every load in loads { load.needs.size == hours }
  claim result.settings.size == result.lead_hours + hours
  claim stays_in_range(result.settings, plant)
  claim obeys_ramp(result.settings, plant.ramp_c_per_hour)
  claim every load in loads {
    serves(result.settings, result.lead_hours, load, plant.ceiling_c)
  }

  claim result.is_coolest(plant, loads)
  claim result.starts_just_in_time(loads)

  lead_hours = lead_hours_for(loads)
  var settings = List<Celsius>.filled(lead_hours + hours, plant.floor_c)
  for load in loads {
    raise_for_needs(edit settings, lead_hours, load, plant.ceiling_c, 0, hours)
  }

  raise_for_ramp(edit settings, plant.ramp_c_per_hour)

  Schedule { lead_hours, settings }
}

// Raises the settings whose water reaches this load in the trial's hours from `from` up to `end`,
// to the need that it meets there, or to the ceiling.
pub fn raise_for_needs(
  edit settings: List<Celsius>,
  lead_hours: Size,
  load: Load,
  ceiling: Celsius,
  from: Size,
  end: Size,
) {
  proved require from <= end <= load.needs.size and load.delay <= lead_hours * 60
  proved require lead_hours + end <= settings.size
  claim is_nowhere_hotter(old settings, settings)
  claim every minute in from * 60..end * 60 {
    settings[sent_at(lead_hours, load, minute)] >= min(load.needs[minute / 60], ceiling)
  }

  // No setting is raised any further than that.
  claim every at in 0..settings.size {
    settings[at] == (old settings)[at] or any minute in from * 60..end * 60 {
      sent_at(lead_hours, load, minute) == at
        and settings[at] == min(load.needs[minute / 60], ceiling)
    }
  }

  travel = load.travel()
  for hour in from..end {
    need = min(load.needs[hour], ceiling)
    first = lead_hours + hour - travel.most_hours
    last = lead_hours + hour - travel.fewest_hours

    // They're the settings that reach the substation in this hour's first and last minutes.
    prove first == sent_at(lead_hours, load, hour * 60)
    prove last == sent_at(lead_hours, load, hour * 60 + 59)

    settings[first] = max(settings[first], need)
    settings[last] = max(settings[last], need)
  }
}

// Makes the plant cool slowly after each peak, and then start heating early enough before it.
fn raise_for_ramp(edit settings: List<Celsius>, ramp: Difference) {
  claim is_nowhere_hotter(old settings, settings)
  claim obeys_ramp(settings, ramp)
  claim every top: Celsius {
    if (old settings).all(setting => setting <= top) { settings.all(setting => setting <= top) }
  }

  claim every rival: List<Celsius> {
    if is_nowhere_hotter(old settings, rival) and obeys_ramp(rival, ramp) {
      is_nowhere_hotter(settings, rival)
    }
  }

  for at in 1..settings.size {
    if settings[at] < settings[at - 1] - ramp { settings[at] = settings[at - 1] - ramp }
  }

  heat_early(edit settings, ramp, 0, settings.size)
}

// Raises each setting from `from` up to `end`, so that the ramp can reach the next one from it.
pub fn heat_early(edit settings: List<Celsius>, ramp: Difference, from: Size, end: Size) {
  proved require end <= settings.size
  claim is_raised_for_ramp(old settings, settings, ramp)
  claim every at in from + 1..end { settings[at] - settings[at - 1] <= ramp }
  claim every at in end..settings.size { settings[at] == (old settings)[at] }

  for at in reverse from + 1..end {
    // No hour has been raised further than the ramp calls for.
    invariant is_raised_for_ramp(old settings, settings, ramp)
    invariant every left in 0..at - 1 { settings[left] == (old settings)[left] }

    if settings[at - 1] < settings[at] - ramp { settings[at - 1] = settings[at] - ramp }
  }
}
