import /src/samples { village }
import /src/trial { Options }

test "the chart holds the plant's limits and the highest need of each hour" (seed: u64) {
  trial = Trial(village(), 2, seed)
  timeline = Timeline.of(trial)
  expect timeline.highest_needs == trial.loads[1].needs
  for temperature in timeline.highest_needs + [70, 100] {
    expect chart_area.top < timeline.y_of(temperature) < chart_area.bottom()
  }
}

test "each temperature is held for one hour's width" {
  timeline = Timeline { highest_needs: [], low: 0.0, high: 110.0 }
  expect timeline.steps([10, 100], 5.0) == "M104 816V816H109V726H114"
}

test "a long trial shows the five days that the hour is in" {
  trial = Trial(village(), 7, 1)
  (hour, shown) = each((0, "12345"), (119, "12345"), (120, "67"), (167, "67"))
  svg = Timeline.of(trial).draw(trial, hour)
  for day in 0..=9 {
    expect svg.text().contains(">day {day}<") == shown.contains("{day}")
  }
}

test "with a forecast or a start, the chart also draws and names the best case" {
  best = Trial(village(), 7, 1)
  trial = Trial(village(), 7, 1, each(Options { forecast: 0 }, Options { start: 70 }))
  hour = each(0, 120)
  best_svg = Timeline.of(best).draw(best, hour).xml()
  svg = Timeline.of(trial).draw(trial, hour).xml()

  best_line = best_svg.lines().last() else panic("the setting is drawn last")
  expect svg.contains(best_line.replace(`class="setting"`, `class="best-case"`))
  expect svg.contains(">Best case setting<") and not best_svg.lower_ascii().contains("best")
  if hour == 0 { expect not svg.contains(best_line) }
}

test "with a margin alone, the chart draws the hotter settings and the best case's" {
  (best, trial) = (Trial(village(), 1, 7), Trial(village(), 1, 7, Options { margin: 2 }))
  timeline = Timeline.of(trial)
  svg = timeline.draw(trial, 0).xml()
  expect trial.schedule != best.schedule
  for (class, drawn) in [("setting", trial.schedule), ("best-case", best.schedule)] {
    line = timeline.steps(drawn.settings[drawn.lead_hours..], chart_area.width / 24.0)
    expect svg.contains("<path class=\"{class}\" d=\"{line}\"/>")
  }
}
