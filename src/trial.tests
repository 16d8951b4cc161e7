import ./samples { OptionsSketch, Sketch, network_of, village }
import ./units { Celsius }

test "water that's too cool for a single minute of the hour is a shortfall" {
  schedule = Schedule { lead_hours: 2, settings: [90, 79.99, 90, 90, 90] }
  (delay, expected) = each(
    (0, [false, false, false]),
    (1, [true, false, false]),
    (60, [true, false, false]),
    (61, [true, true, false]),
    (119, [true, true, false]),
    (120, [false, true, false]),
  )
  load = Load { delay, needs: [80, 80, 80] }
  for hour in 0..3 {
    expect read_hour(schedule, load, hour).is_underheated() == expected[hour]
  }
}

test "receiving exactly the need isn't a shortfall" {
  expect not Reading { need: 80, received: 80 }.is_underheated()
  expect Reading { need: 80, received: 95 }.shortfall() == 0
  expect Reading { need: 80, received: 79.99 }.shortfall() == 0.01
}

test "each need follows the weather where the substation stands" (seed: u64) {
  trial = Trial(village(), 1, seed)
  for hour in 0..24 {
    outdoor = trial.weather.outdoor(Place { east: -2000.0, north: 3000.0 }, hour)
    exact = 130.0 - (F64(outdoor) + 30.0) * 65.0 / 40.0
    expect exact - 0.000001 < F64(trial.reading(1, hour).need) < exact + 0.01
  }
}

test "only a need above the ceiling goes unmet" (seed: u64) {
  trial = Trial(village(), 3, seed)
  for hour in 0..72 {
    expect not trial.reading(0, hour).is_underheated()
    farm = trial.reading(1, hour)
    expect farm.shortfall() == max(farm.need - 100, 0)
  }
}

test "a forecast and a start change the schedule, but not the needs or the best case" (seed: u64) {
  best = Trial(village(), 2, seed)
  trial = Trial(village(), 2, seed, Options { forecast: 1, start: 70 })
  expect trial.loads == best.loads and trial.best_case == best.schedule
  expect trial.reading(1, 0).received == 70 and best.reading(1, 0).received > 70
}

test "moving the whole network doesn't change the trial" {
  var moved = village()
  moved.plant.x_m += 500_000
  for edit substation in moved.substations { substation.x_m += 500_000 }
  expect Trial(moved, 2, 1).loads == Trial(village(), 2, 1).loads
}

test "more days or more substations don't change a substation's needs" (seed: u64) {
  var farm_alone = village()
  farm_alone.substations.remove(0)
  expect Trial(farm_alone, 1, seed).loads[0].needs == Trial(village(), 6, seed).loads[1].needs[..24]
}

test "hours are labeled from day 1" {
  expect hour_label(0) == "day 1 00:00" and hour_label(47) == "day 2 23:00"
}

test "each cause is the difference between two whole trials" (seed: u64) {
  (forecast, start) = (each<Forecast?>(none, 0, 2), each<Celsius?>(none, 70, 100))
  trial = Trial(village(), 1, seed, Options { forecast, start })
  (best, start_alone) = (Trial(village(), 1, seed), Trial(village(), 1, seed, Options { start }))
  for substation in 0..2 {
    for hour in 0..24 {
      Causes { ceiling, start: by_start, forecast: by_forecast } = trial.causes(substation, hour)
      expect ceiling == best.reading(substation, hour).shortfall()
      expect ceiling + by_start == start_alone.reading(substation, hour).shortfall()
      expect ceiling + by_start + by_forecast == trial.reading(substation, hour).shortfall()
      expect by_start >= 0 and by_forecast >= 0
    }
  }
}

test "a margin keeps the plant's limits, leaves nobody shorter, and only changes By forecast" (
  sketches: [Sketch; 3],
  seed: u64,
  asked: OptionsSketch,
  margin: Margin,
) {
  unhedged = Trial(network_of(sketches), 1, seed, asked.options())
  trial = Trial(network_of(sketches), 1, seed, asked.options(margin))
  expect trial.loads == unhedged.loads and trial.best_case == unhedged.best_case

  var previous = asked.options().start
  for setting in trial.schedule.settings {
    expect 70 <= setting <= 100 and -2 <= setting - (previous else setting) <= 2
    previous = setting
  }

  for substation in 0..3 {
    for hour in 0..24 {
      won = unhedged.reading(substation, hour).shortfall()
        - trial.reading(substation, hour).shortfall()
      before = unhedged.causes(substation, hour)
      expect 0 <= won <= min(margin, before.forecast)
      expect trial.causes(substation, hour) == Causes { ..before, forecast: before.forecast - won }
    }
  }
}
