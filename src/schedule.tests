import ./samples { Need, ShortDelay, plant_with }
import ./units { Degrees }

fn plan_one(ramp: Difference, delay: Delay, needs: List<Celsius>) -> Schedule {
  plan(plant_with(ramp), [Load { delay, needs }], needs.size)
}

test "heat leaves the plant one delay before it's needed" {
  expect plan_one(50, 120, [80, 90, 75])
    == Schedule { lead_hours: 2, settings: [80, 90, 75, 70, 70] }
}

test "a delay of part of an hour takes two hot hours" {
  expect plan_one(50, 1, [70, 90, 70]) == Schedule { lead_hours: 1, settings: [70, 90, 90, 70] }
}

test "the plant ramps up before a peak, and down after it" {
  expect plan_one(4, 0, [60, 60, 60, 80, 60, 60, 60]).settings == [70, 72, 76, 80, 76, 72, 70]
}

test "a need above the ceiling gets the ceiling, and no earlier ramp than that takes" {
  expect plan_one(10, 0, [70, 70, 150]).settings == [80, 90, 100]
}

test "a plant that can't ramp holds the highest need throughout" {
  expect plan_one(0, 0, [75, 95, 80]).settings == [95, 95, 95]
}

test "a setting holds from the top of its hour, also before the trial" {
  schedule = Schedule { lead_hours: 1, settings: [71, 72, 73] }
  expect [-60, -1, 0, 59, 60].map(minute => schedule.setting_at(minute)) == [71, 71, 72, 72, 73]
}

// The lowest that the plant can be in this hour, and still ramp to every minute's need in time.
fn model_setting(plant: Plant, loads: [Load], hour: Int) -> Int {
  var lowest = plant.floor_c.units
  for load in loads {
    for minute in 0..load.needs.size * 60 {
      hours_apart = ((minute - load.delay).floor_div(60) - hour).abs()
      wanted = min(load.needs[minute / 60].units, plant.ceiling_c.units)
      lowest = max(lowest, wanted - hours_apart * plant.ramp_c_per_hour.units)
    }
  }

  lowest
}

test "the schedule matches a minute-by-minute model" (
  ramp_tenths: u8,
  drawn: [(ShortDelay, [Need; 6]); 3],
) {
  plant = plant_with(Degrees.units(Int(ramp_tenths) * 10))
  loads = drawn.map(((delay, needs)) => Load { delay, needs: needs.map(need => Celsius(need)) })
  schedule = plan(plant, loads, 6)
  for hour in -schedule.lead_hours..6 {
    expect schedule.setting_at(hour * 60).units == model_setting(plant, loads, hour)
  }
}
