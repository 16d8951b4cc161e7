import ./samples { OptionsSketch, Need, ShortDelay, plant_with }
import ./schedule { plan }
import ./units { Degrees, Delay }

fn steer_one(
  ramp: Difference,
  delay: Delay,
  needs: List<Celsius>,
  forecast: Forecast? = none,
  start: Celsius? = none,
) -> Schedule {
  steer(plant_with(ramp), [Load { delay, needs }], needs.size, forecast, start)
}

test "every pipe is full of the start, and the first choice is within the ramp of it" {
  expect steer_one(5, 90, [90, 90, 90, 90], start: 72)
    == Schedule { lead_hours: 2, settings: [72, 72, 77, 82, 87, 82] }
  expect steer_one(5, 0, [70, 70, 70], start: 100).settings == [95, 90, 85]
}

test "the plant only starts to ramp once a peak is in its forecast" {
  needs: List<Celsius> = [70, 70, 70, 90, 70]
  expect steer_one(5, 0, needs, forecast: 0).settings == [70, 70, 70, 75, 70]
  expect steer_one(5, 0, needs, forecast: 1).settings == [70, 70, 75, 80, 75]
  expect steer_one(5, 0, needs, forecast: 3).settings == [75, 80, 85, 90, 85]
}

test "the last known need is expected to hold, but not past the trial's end" {
  expect steer_one(50, 120, [80, 90, 75, 95], forecast: 0).settings == [80, 80, 80, 90, 70, 70]
}

test "a need whose water has partly left still counts" {
  expect steer_one(50, 30, [70, 90, 70], forecast: 0).settings == [70, 70, 90, 70]
}

test "a plant that can't ramp keeps its first setting" {
  expect steer_one(0, 0, [75, 95, 80], forecast: 0).settings == [75, 75, 75]
  expect steer_one(0, 0, [75, 95, 80], start: 71).settings == [71, 71, 71]
}

const trial_hours = 8

// A delay can be longer than the trial, and a forecast longer than both.
data Drawn {
  ramp_tenths: u8,
  loads: [(ShortDelay, Bool, [Need; trial_hours]); 3],
  asked: OptionsSketch,
}

fn Drawn.plant(self) -> Plant { plant_with(Degrees.units(Int(@ramp_tenths) * 10)) }

fn Drawn.all_loads(self) -> List<Load> {
  @loads.map(((minutes, is_whole_hours, needs)) => Load {
    delay: if is_whole_hours { minutes / 60 * 60 } else { minutes },
    needs: needs.map(need => Celsius(need)),
  })
}

fn Drawn.steer_for(self, loads: [Load]) -> Schedule {
  options = @asked.options()
  steer(@plant(), loads, trial_hours, options.forecast, options.start)
}

fn Drawn.last_known(self, hour: Int) -> Int {
  if @asked.forecast is some(ahead) { max(hour + ahead, 0) } else { trial_hours }
}

// In hundredths of a degree, the coolest setting from which the plant could ramp to every minute's
// known or expected need whose water leaves in this hour or later.
fn Drawn.model_aim(self, hour: Int) -> Int {
  var aim = 7000
  for load in @all_loads() {
    for minute in 0..trial_hours * 60 {
      hours_left = (minute - load.delay).floor_div(60) - hour
      if hours_left < 0 { continue }
      expected = min(load.needs[min(minute / 60, @last_known(hour))].units, 10_000)
      aim = max(aim, expected - hours_left * @plant().ramp_c_per_hour.units)
    }
  }

  aim
}

test "the choices match a minute-by-minute model" (drawn: Drawn) {
  schedule = drawn.steer_for(drawn.all_loads())
  ramp = drawn.plant().ramp_c_per_hour.units
  var setting = drawn.asked.start.map(start => start.units)
  for hour in -schedule.lead_hours..trial_hours {
    if hour >= 0 or drawn.asked.start is none {
      aim = drawn.model_aim(hour)
      setting = if setting is some(last) { aim.clamp(last - ramp, last + ramp) } else { aim }
    }

    expect schedule.setting_at(hour * 60).units == setting
  }
}

test "with no start and every hour known, choosing each hour gives the best case" (drawn: Drawn) {
  (plant, loads) = (drawn.plant(), drawn.all_loads())
  best_case = plan(plant, loads, trial_hours)
  expect steer(plant, loads, trial_hours, none, none) == best_case
  expect steer(plant, loads, trial_hours, 240, none) == best_case
}

test "other weather past the forecast changes no setting so far" (drawn: Drawn, other: Need) {
  schedule = drawn.steer_for(drawn.all_loads())
  for now in 0..schedule.settings.size {
    var loads = drawn.all_loads()
    for edit load in loads {
      for hour in drawn.last_known(now - schedule.lead_hours) + 1..trial_hours {
        load.needs[hour] = Celsius(other)
      }
    }

    expect drawn.steer_for(loads).settings[..now + 1] == schedule.settings[..now + 1]
  }
}
