// One trial: a network, its invented weather, the plant's schedule, and what each substation gets.
import ./control {
  Forecast, can_start_from, heats_in_time, is_steered, keeps_limits, known_need_is_not_missed,
  steer,
}
import ./curve
import ./margin { Margin, add_margin, has_margin, margin_heats_in_time }
import ./network { Network, Substation }
import ./schedule { Load, Schedule, is_nowhere_hotter, obeys_ramp, plan, serves, stays_in_range }
import ./units { Celsius, Degrees }
import ./weather { Place, Weather }

pub const most_days = 100_000

pub type Days = Int where 1 <= it <= most_days

// How the plant is run. With none of these, a trial shows the best case.
pub data Options { forecast: Forecast? = none, start: Celsius? = none, margin: Margin? = none }

pub fn Options.is_empty(self) -> Bool { @forecast is none and @start is none and @margin is none }

pub type Trial {
  pub readonly network: Network,
  pub readonly weather: Weather,
  pub readonly hours: Size,
  pub readonly loads: List<Load>,  // one for each substation, in the network's order
  pub readonly options: Options,

  // Each schedule adds one option to the one before it, and is the same if that wasn't given.
  pub readonly best_case: Schedule,       // no option
  start_alone: Schedule,                  // the start
  pub readonly without_margin: Schedule,  // the start and the forecast
  pub readonly schedule: Schedule,        // all three, which is what the plant does
}
  claim @loads.size == @network.substations.size
  claim every at in 0..@loads.size {
    @loads[at].delay == @network.substations[at].delay() and @loads[at].needs.size == @hours
  }

  // Each need is the substation's own curve, at the outdoor temperature of its own place and hour.
  claim every at, substation in @network.substations {
    every hour in 0..@hours {
      @loads[at].needs[hour]
        == curve.need_at(substation.needs, @weather.outdoor(@network.place_of(substation), hour))
    }
  }

  claim keeps_limits(@schedule, @network.plant, @options.start)
  claim @schedule.lead_hours == @best_case.lead_hours
  claim @schedule.settings.size == @schedule.lead_hours + @hours
  claim if @options.margin is some(margin) {
    has_margin(@schedule, @without_margin, @network.plant, @options.start, margin)
  } else {
    @schedule == @without_margin
  }

  claim is_nowhere_hotter(@without_margin.settings, @schedule.settings)
  claim if @options.forecast is none and @options.start is none {
    @without_margin == @best_case
  } else {
    is_steered(@without_margin, @network.plant, @loads, @hours, @options.forecast, @options.start)
      and heats_in_time(
        @schedule, @network.plant, @loads, @hours, @options.forecast, @options.start,
      )
  }

  claim if @options.start is none {
    @start_alone == @best_case
  } else {
    is_steered(@start_alone, @network.plant, @loads, @hours, none, @options.start)
  }
  claim @start_alone.lead_hours == @best_case.lead_hours
  claim if @options.forecast is none { @without_margin == @start_alone }

  claim stays_in_range(@best_case.settings, @network.plant)
  claim obeys_ramp(@best_case.settings, @network.plant.ramp_c_per_hour)
  claim every load in @loads {
    serves(@best_case.settings, @best_case.lead_hours, load, @network.plant.ceiling_c)
  }
  claim @best_case.is_coolest(@network.plant, @loads)
  claim @best_case.starts_just_in_time(@loads)

// One substation's hour. `received` is the coolest water that arrived during it.
pub data Reading { need: Celsius, received: Celsius }

pub fn Reading.is_underheated(self) -> Bool { @received < @need }

pub fn Reading.shortfall(self) -> Degrees {
  claim result == max(@need - @received, 0)

  if @is_underheated() { @need - @received } else { 0 }
}

// A shortfall, or a sum of them, split by what caused it.
pub data Causes { ceiling: Degrees = 0, start: Degrees = 0, forecast: Degrees = 0 }

pub fn Trial.new(
  take network: Network,
  days: Days,
  seed: u64,
  options: Options = Options {},
) -> Trial uses nothing {
  require can_start_from(network.plant, options.start)

  // It's the trial that was asked for, and only the climate and the seed choose its weather.
  claim result.network == old network and result.hours == days * 24 and result.options == options
  claim identical(result.weather, Weather(result.network.climate, seed))

  weather = Weather(network.climate, seed)
  hours = days * 24
  loads = network.substations.map(substation => {
    load_of(substation, network.place_of(substation), weather, hours)
  })

  Options { forecast, start, margin } = options
  plant = network.plant
  best_case = plan(plant, loads, hours)
  start_alone = if start is none { best_case } else { steer(plant, loads, hours, none, start) }
  without_margin = if forecast is none {
    start_alone
  } else {
    steer(plant, loads, hours, forecast, start)
  }

  schedule = match margin {
    some(degrees) => add_margin(without_margin, plant, start, degrees)
    none => without_margin
  }

  if (forecast is not none or start is not none) and margin is some(degrees) {
    proof margin_heats_in_time(
      schedule, without_margin, plant, loads, hours, forecast, start, degrees,
    )
  }

  Trial {
    network,
    weather,
    hours,
    loads,
    options,
    best_case,
    start_alone,
    without_margin,
    schedule,
  }
}

fn load_of(substation: Substation, place: Place, weather: Weather, hours: Size) -> Load {
  needs =
    List.filled_by(hours, hour => curve.need_at(substation.needs, weather.outdoor(place, hour)))
  Load { delay: substation.delay(), needs }
}

// In some minute of this hour, the plant's setting one delay earlier is below the need.
pub spec fn Trial.runs_short(self, substation: Int, hour: Int) -> Bool {
  require 0 <= substation < @loads.size and 0 <= hour < @hours

  load = @loads[substation]
  any minute in hour * 60..hour * 60 + 60 { @schedule.sent_for(load, minute) < load.needs[hour] }
}

// In hundredths of a degree, how far the water is below the need in one minute of the trial. It's
// negative if the water is hotter.
pub spec fn Trial.gap_at(self, substation: Int, minute: Int) -> Int {
  require 0 <= substation < @loads.size and 0 <= minute < @hours * 60

  load = @loads[substation]
  load.needs[minute / 60].units - @schedule.sent_for(load, minute).units
}

pub fn Trial.reading(self, substation: Size, hour: Size) -> Reading {
  require substation < @loads.size and hour < @hours
  claim result.need == @loads[substation].needs[hour]
  claim result.is_underheated() == @runs_short(substation, hour)

  // The reading is of the hour's worst minute.
  claim every minute in hour * 60..hour * 60 + 60 {
    @gap_at(substation, minute) <= result.need.units - result.received.units
  }

  claim any minute in hour * 60..hour * 60 + 60 {
    @gap_at(substation, minute) == result.need.units - result.received.units
  }

  // With no forecast and no start, nobody goes without heat that the plant could have sent.
  claim if @options.forecast is none and @options.start is none {
    result.received >= min(result.need, @network.plant.ceiling_c)
  }

  claim result.received <= @network.plant.ceiling_c

  read_hour(@schedule, @loads[substation], hour)
}

pub fn Trial.causes(self, substation: Size, hour: Size) -> Causes {
  require substation < @loads.size and hour < @hours
  claim result.ceiling >= 0 and result.start >= 0 and result.forecast >= 0
  claim result.ceiling + result.start + result.forecast == @reading(substation, hour).shortfall()
  claim result.ceiling == max(@loads[substation].needs[hour] - @network.plant.ceiling_c, 0)
  claim result.ceiling + result.start
    == read_hour(@start_alone, @loads[substation], hour).shortfall()
  claim if @options.start is none { result.start == 0 }
  claim if @options.forecast is none { result.forecast == 0 }

  // Knowing every hour, the plant does as well as any other schedule from the same start.
  prove every minute in hour * 60..hour * 60 + 60 {
    if @options.start is not none {
      @start_alone.sent_for(@loads[substation], minute)
        >= min(@loads[substation].needs[hour], @schedule.sent_for(@loads[substation], minute))
    }
  } by {
    known_need_is_not_missed(
      @start_alone,
      @schedule,
      @network.plant,
      @loads,
      @hours,
      none,
      @options.start,
      0,
      substation,
      minute,
    )
  }

  at_best = read_hour(@best_case, @loads[substation], hour).shortfall()
  from_start = read_hour(@start_alone, @loads[substation], hour).shortfall()
  in_all = @reading(substation, hour).shortfall()
  Causes { ceiling: at_best, start: from_start - at_best, forecast: in_all - from_start }
}

// Two runs that differ only in the margin have the same needs, and the margin leaves nobody
// shorter. What it wins is all taken off By forecast.
pub proof fn margin_does_no_harm(
  network: Network,
  days: Days,
  seed: u64,
  options: Options,
  substation: Size,
  hour: Size,
) {
  require can_start_from(network.plant, options.start)
    and substation < network.substations.size
    and hour < days * 24

  claim if options.margin is some(margin)
      and Trial.new(network, days, seed, options) returns hedged {
    if Trial.new(network, days, seed, Options { ..options, margin: none }) returns unhedged {
      has_margin(hedged.schedule, unhedged.schedule, network.plant, options.start, margin)
        and hedged.without_margin == unhedged.schedule
        and hedged.loads == unhedged.loads
        and hedged.best_case == unhedged.best_case
        and hedged.reading(substation, hour).shortfall()
          <= unhedged.reading(substation, hour).shortfall()
        and hedged.causes(substation, hour).ceiling == unhedged.causes(substation, hour).ceiling
        and hedged.causes(substation, hour).start == unhedged.causes(substation, hour).start
    }
  }
}

// The setting changes only once an hour, so the first and last minutes see all that arrives.
fn read_hour(schedule: Schedule, load: Load, hour: Size) -> Reading {
  require load.delay <= schedule.lead_hours * 60
  require hour < load.needs.size and schedule.settings.size == schedule.lead_hours + load.needs.size

  // This holds for any schedule, and not just for a planned one.
  claim result.need == load.needs[hour]
  claim every minute in hour * 60..hour * 60 + 60 {
    result.received <= schedule.sent_for(load, minute)
  }

  claim result.received == schedule.sent_for(load, hour * 60)
    or result.received == schedule.sent_for(load, hour * 60 + 59)

  sent = hour * 60 - load.delay
  received = min(schedule.setting_at(sent), schedule.setting_at(sent + 59))
  Reading { need: load.needs[hour], received }
}

// Days count from 1, as in "day 2 07:00".
pub fn hour_label(hour: Size) -> Text { "day {hour / 24 + 1} {(hour % 24).zero_pad(2)}:00" }
