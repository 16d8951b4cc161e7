// One trial: a network, its invented weather, the plant's schedule, and what each substation gets.
import ./curve
import ./network { Network, Substation }
import ./schedule { Load, Schedule, plan }
import ./units { Celsius, Degrees }
import ./weather { Place, Weather }

pub type Days = Int where 1 <= it <= 100_000

pub type Trial {
  pub readonly network: Network,
  pub readonly weather: Weather,
  pub readonly hours: Size,
  pub readonly loads: List<Load>,  // one for each substation, in the network's order
  pub readonly schedule: Schedule,
}

// One substation's hour. `received` is the coolest water that arrived during it.
pub data Reading { need: Celsius, received: Celsius }

pub fn Reading.is_underheated(self) -> Bool { @received < @need }

pub fn Reading.shortfall(self) -> Degrees {
  if @is_underheated() { @need - @received } else { 0 }
}

pub fn Trial.new(take network: Network, days: Days, seed: u64) -> Trial {
  weather = Weather(network.climate, seed)
  hours = days * 24
  loads = network.substations.map(substation => {
    load_of(substation, network.place_of(substation), weather, hours)
  })

  schedule = plan(network.plant, loads, hours)

  Trial { network, weather, hours, loads, schedule }
}

fn load_of(substation: Substation, place: Place, weather: Weather, hours: Size) -> Load {
  needs =
    List.filled_by(hours, hour => curve.need_at(substation.needs, weather.outdoor(place, hour)))
  Load { delay: substation.delay(), needs }
}

pub fn Trial.reading(self, substation: Size, hour: Size) -> Reading {
  read_hour(@schedule, @loads[substation], hour)
}

// The setting changes only once an hour, so the first and last minutes see all that arrives.
fn read_hour(schedule: Schedule, load: Load, hour: Size) -> Reading {
  sent = hour * 60 - load.delay
  received = min(schedule.setting_at(sent), schedule.setting_at(sent + 59))
  Reading { need: load.needs[hour], received }
}

// Days count from 1, as in "day 2 07:00".
pub fn hour_label(hour: Size) -> Text { "day {hour / 24 + 1} {(hour % 24).zero_pad(2)}:00" }
