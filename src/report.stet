// The table of shortfalls that ends a trial.
import unicode
import ./schedule { Schedule }
import ./trial { Causes, Trial, hour_label }
import ./units { Celsius, Degrees }

// One substation's shortfalls over the whole trial.
data Tally {
  hours_short: Size = 0,
  degree_hours: Degrees = 0,
  worst: Degrees = 0,
  worst_hour: Size = 0,  // the earliest, if there's a tie
}

spec fn shortfall_in(trial: Trial, substation: Int, hour: Int) -> Degrees {
  require 0 <= substation < trial.loads.size and 0 <= hour < trial.hours

  trial.reading(substation, hour).shortfall()
}

fn tally_of(trial: Trial, substation: Size) -> Tally {
  require substation < trial.loads.size
  claim result.hours_short
    == range_list(0, trial.hours).count(hour => trial.runs_short(substation, hour))
  claim result.degree_hours.units
    == range_list(0, trial.hours).sum(hour => shortfall_in(trial, substation, hour).units)

  // No hour is worse than the worst, and no earlier one is as bad.
  claim every hour in 0..trial.hours { shortfall_in(trial, substation, hour) <= result.worst }
  claim if result.hours_short > 0 {
    result.worst_hour < trial.hours
      and shortfall_in(trial, substation, result.worst_hour) == result.worst
      and every hour in 0..result.worst_hour {
        shortfall_in(trial, substation, hour) < result.worst
      }
  }

  // The columns can't contradict each other, so a shortfall never hides behind a zero.
  claim (result.hours_short == 0) == (result.worst == 0)
  claim 0
    <= result.worst.units
    <= result.degree_hours.units
    <= result.worst.units * result.hours_short

  var tally = Tally {}
  for hour in 0..trial.hours {
    reading = trial.reading(substation, hour)
    if not reading.is_underheated() { continue }
    tally.hours_short += 1
    tally.degree_hours += reading.shortfall()
    if reading.shortfall() > tally.worst {
      tally.worst = reading.shortfall()
      tally.worst_hour = hour
    }
  }

  tally
}

fn causes_of(trial: Trial, substation: Size) -> Causes {
  require substation < trial.loads.size
  claim result.ceiling.units
    == range_list(0, trial.hours).sum(hour => trial.causes(substation, hour).ceiling.units)
  claim result.start.units
    == range_list(0, trial.hours).sum(hour => trial.causes(substation, hour).start.units)
  claim result.forecast.units
    == range_list(0, trial.hours).sum(hour => trial.causes(substation, hour).forecast.units)
  claim result.ceiling >= 0 and result.start >= 0 and result.forecast >= 0
  claim result.ceiling.units + result.start.units + result.forecast.units
    == range_list(0, trial.hours).sum(hour => shortfall_in(trial, substation, hour).units)

  var total = Causes {}
  for hour in 0..trial.hours {
    causes = trial.causes(substation, hour)
    total.ceiling += causes.ceiling
    total.start += causes.start
    total.forecast += causes.forecast
  }

  total
}

// With any option, it has a column for each cause, and the mean settings below it.
pub fn shortfall_table(trial: Trial) -> Text {
  has_causes = not trial.options.is_empty()
  var headings: List<Text> = ["Substation", "Delay (min)", "Hours short", "Degree-hours"]
  if has_causes { headings.extend(["By ceiling", "By start", "By forecast"]) }
  headings.extend(["Worst (°C)", "Worst hour"])

  var rows: List<List<Text>> = [headings]
  for index, substation in trial.network.substations {
    tally = tally_of(trial, index)
    var row: List<Text> = [
      substation.name,
      "{trial.loads[index].delay}",
      "{tally.hours_short}",
      "{tally.degree_hours}",
    ]
    if has_causes {
      causes = causes_of(trial, index)
      row.extend(["{causes.ceiling}", "{causes.start}", "{causes.forecast}"])
    }

    row.push("{tally.worst}")
    row.push(if tally.hours_short > 0 { hour_label(tally.worst_hour) } else { "-" })
    rows.push(row)
  }

  // Every column but the first and last holds numbers.
  numbers = List<unicode.Align>.filled(headings.size - 2, :right)
  text = unicode.format_table(rows, [:left] + numbers + [:left])
  if not has_causes { return text }

  var compared = "best case {mean_setting(trial.best_case)} °C"
  if trial.options.margin is not none {
    compared = "without the margin {mean_setting(trial.without_margin)} °C, {compared}"
  }

  "{text}\nMean setting: {mean_setting(trial.schedule)} °C ({compared})\n"
}

// The exact mean is at most half a hundredth below this, and less than half a hundredth above it.
spec fn is_rounded_mean(hundredths: Int, settings: [Celsius]) -> Bool {
  (2 * hundredths - 1) * settings.size
    <= 2 * settings.sum(setting => setting.units)
    < (2 * hundredths + 1) * settings.size
}

// Over the trial's own hours. A half goes to the warmer, which below zero isn't away from zero.
fn mean_setting(schedule: Schedule) -> Degrees {
  require schedule.lead_hours < schedule.settings.size
  claim is_rounded_mean(result.units, schedule.settings[schedule.lead_hours..])

  settings = schedule.settings[schedule.lead_hours..]
  total = settings.sum(setting => setting.units)
  Degrees.units((2 * total + settings.size).floor_div(2 * settings.size))
}

// A curve stays level past its coldest point, which may understate the need, and hide a shortfall.
pub fn curve_warnings(trial: Trial) -> List<Text> {
  trial.network.substations.filter_map(substation => {
    place = trial.network.place_of(substation)
    curve_end = substation.needs[0].outdoor_c
    var coldest = curve_end
    for hour in 0..trial.hours { coldest = min(coldest, trial.weather.outdoor(place, hour)) }
    if coldest == curve_end { return none }
    "{substation.name} fell to {coldest} °C, but its needs are only given down to {curve_end} °C"
  })
}
