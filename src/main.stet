// coldsnap NETWORK --days N --seed N --out FOLDER [--forecast HOURS] [--start DEGREES]
//   [--margin DEGREES]
import cli
import io
import system
import ./control { Forecast, Handicap }
import ./map/folder
import ./margin { Margin }
import ./network
import ./report
import ./trial { Days, Trial }
import ./units { Degrees }

// Tries a heating network's supply schedule against invented cold snaps.
data Options {
  network: cli.File,    // the JSON file that describes the network
  days: Days,           // how many days the trial lasts
  seed: u64,            // chooses the weather
  out: cli.File,        // the folder for the hourly maps
  forecast: Forecast?,  // how many hours ahead the plant knows the needs, if not all
  start: Degrees?,      // the setting that the plant holds until the trial begins, in °C
  margin: Margin?,      // how much hotter the plant runs, within its limits, in °C
}

Options is cli.Cli {
  network as "NETWORK",
  out as "--out FOLDER",
  forecast as "--forecast HOURS",
  start as "--start DEGREES",
  margin as "--margin DEGREES"
}

// The ways that a run can fail. Each one holds the message for the user.
type Failure = bad_input(Text) | write_failed(Text)

fn read_network(file: Path, as_typed: Str) -> network.Network {
  source = io.read(file) catch e { fail Failure.bad_input("{e}") }
  network.parse(source) catch e { fail Failure.bad_input("{as_typed}: {e}") }
}

fn handicap_for(options: Options, plant: network.Plant) -> Handicap {
  start = options.start else return Handicap { forecast: options.forecast }
  if start < plant.floor_c or start > plant.ceiling_c {
    fail Failure.bad_input(
      "--start must be from the plant's floor to its ceiling, {plant.floor_c} to {plant.ceiling_c}"
    )
  }

  Handicap { forecast: options.forecast, start }
}

fn run(options: Options) {
  // A table is only printed once every map is saved, and it's of the same trial as they are.
  claim before io.write_stdout(_) { folder.save_maps returned _ }
  claim before report.shortfall_table(tallied) {
    any folder.save_maps(drawn, _, _) returned _ { identical(drawn, tallied) }
  }

  // The file that the maps keep clear of is the one that was read.
  claim before folder.save_maps(_, _, kept) { read_network(file: kept) returned _ }

  network_file = options.network.path()
  described = read_network(network_file, options.network.text())
  handicap = handicap_for(options, described.plant)
  trial = Trial(described, options.days, options.seed, handicap, options.margin)
  folder.save_maps(trial, options.out.path(), network_file) catch e {
    if e is folder.NetworkInTheWay(_) { fail Failure.bad_input("{e}") }
    fail Failure.write_failed("{e}")
  }

  for warning in report.curve_warnings(trial) {
    Log.line("coldsnap: warning: {system.unquoted_line(warning)}")
  }

  io.write_stdout(report.shortfall_table(trial)) catch e {
    fail Failure.write_failed("the table is incomplete: {e}")
  }
}

fn report_error(exit_code: u8, message: Str) -> u8 {
  io.report(exit_code, "coldsnap: {system.unquoted_line(message)}")
}

fn main() -> u8 {
  options = cli.read<Options>("coldsnap") catch e { return cli.report(e) }
  run(options) catch failure {
    return match failure {
      :bad_input(message) => report_error(2, message)
      :write_failed(message) => report_error(3, message)
    }
  }

  0
}
