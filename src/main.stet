// coldsnap NETWORK --days N --seed N --out FOLDER [--forecast HOURS] [--start DEGREES]
//   [--margin DEGREES]
import cli
import io
import system
import ./control { Forecast }
import ./map/folder
import ./margin { Margin }
import ./network
import ./report
import ./trial { Days, Options, Trial }
import ./units { Degrees }

// Tries a heating network's supply schedule against invented cold snaps.
data Arguments {
  network: cli.File,    // the JSON file that describes the network
  days: Days,           // how many days the trial lasts
  seed: u64,            // chooses the weather
  out: cli.File,        // the folder for the hourly maps
  forecast: Forecast?,  // how many hours ahead the plant knows the needs, if not all
  start: Degrees?,      // the setting that the plant holds until the trial begins, in °C
  margin: Margin?,      // how much hotter the plant runs, within its limits, in °C
}

Arguments is cli.Cli {
  network as "NETWORK",
  out as "--out FOLDER",
  forecast as "--forecast HOURS",
  start as "--start DEGREES",
  margin as "--margin DEGREES"
}

// The ways that a run can fail. Each one holds the message for the user.
type Failure = bad_input(Text) | write_failed(Text)

fn read_network(file: Path, as_typed: Str) -> network.Network {
  source = io.read(file) catch e { fail Failure.bad_input("{e}") }
  network.parse(source) catch e { fail Failure.bad_input("{as_typed}: {e}") }
}

fn options_for(arguments: Arguments, plant: network.Plant) -> Options {
  Arguments { forecast, margin, .. } = arguments
  start = arguments.start else return Options { forecast, margin }
  if start < plant.floor_c or start > plant.ceiling_c {
    fail Failure.bad_input(
      "--start must be from the plant's floor to its ceiling, {plant.floor_c} to {plant.ceiling_c}"
    )
  }

  Options { forecast, start, margin }
}

fn run(arguments: Arguments) {
  // A table is only printed once every map is saved, and it's of the same trial as they are.
  claim before io.write_stdout(_) { folder.save_maps returned _ }
  claim before report.shortfall_table(tallied) {
    any folder.save_maps(drawn, _, _) returned _ { identical(drawn, tallied) }
  }

  // The file that the maps keep clear of is the one that was read.
  claim before folder.save_maps(_, _, kept) { read_network(file: kept) returned _ }

  network_file = arguments.network.path()
  described = read_network(network_file, arguments.network.text())
  options = options_for(arguments, described.plant)
  trial = Trial(described, arguments.days, arguments.seed, options)
  folder.save_maps(trial, arguments.out.path(), network_file) catch e {
    if e is folder.NetworkInTheWay(_) { fail Failure.bad_input("{e}") }
    fail Failure.write_failed("{e}")
  }

  for warning in report.curve_warnings(trial) {
    Log.line("coldsnap: warning: {system.unquoted_line(warning)}")
  }

  io.write_stdout(report.shortfall_table(trial)) catch e {
    fail Failure.write_failed("the table is incomplete: {e}")
  }
}

fn report_error(exit_code: u8, message: Str) -> u8 {
  io.report(exit_code, "coldsnap: {system.unquoted_line(message)}")
}

fn main() -> u8 {
  arguments = cli.read<Arguments>("coldsnap") catch e { return cli.report(e) }
  run(arguments) catch failure {
    return match failure {
      :bad_input(message) => report_error(2, message)
      :write_failed(message) => report_error(3, message)
    }
  }

  0
}
