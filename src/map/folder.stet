// Saves a trial's maps, one file for each hour.
import file_trees
import io
import /src/trial { Trial, most_days }
import ./page

pub data LeftoverMap { name: Text }

LeftoverMap is Shown {
  fn text(self) -> LogLine {
    "{@name} is from a trial of another length. Remove the old maps, or choose another --out"
  }
}

pub data NetworkInTheWay { name: Text }

NetworkInTheWay is Shown {
  fn text(self) -> LogLine {
    "{@name} is the network file, and this run would replace it. Move it, or choose another --out"
  }
}

fn file_name(day: Int, width: Int, hour: Int) -> Text {
  "day-{day.zero_pad(width)}-hour-{hour.zero_pad(2)}.svg"
}

// A trial's day numbers all have one width, so that the names sort in time order.
fn day_width(days: Int) -> Int { max(3, "{days}".size) }

fn file_names(hours: Size) -> List<Text> {
  width = day_width(hours / 24)
  List.filled_by(hours, hour => file_name(hour / 24 + 1, width, hour % 24))
}

// Any other file is the user's own, however much its name looks like a map's.
fn is_map_name(name: Str) -> Bool {
  ["day", digits, "hour", ending] = name.split('-').list() else return false
  day = digits.to_int() else return false
  hour = ending.trim_suffix(".svg").to_int() else return false
  1 <= day <= most_days
    and 0 <= hour < 24
    and day_width(1) <= digits.size <= day_width(most_days)
    and name == file_name(day, digits.size, hour)
}

fn path_in(folder: Path, name: Str) -> Path { "{folder}/{name}" }

// Whether this path in the folder is the network file, or a link to it.
fn is_network(path: Path, network_file: Path) -> Bool {
  io.is_same_file(path.any_links(), network_file) catch io.Error { reason: :denied, .. } {
    // Outside the folder, the program is only allowed to read the network file. So a link that it's
    // denied leads to some other file. That file is safe too, since a save never follows a link.
    false
  }
}

// Fails if saving maps with these names would replace or remove the network file.
fn guard_network(folder: Path, names: [Text], found: [Text], network_file: Path) {
  // A save also removes what it takes for the hidden file of an earlier, unfinished one.
  at_risk = names + found.filter(name => file_trees.is_unfinished(name))
  for at, name in at_risk {
    invariant every seen in 0..at {
      is_network(path_in(folder, at_risk[seen]), network_file) returned false
    }

    if is_network(path_in(folder, name), network_file) { fail NetworkInTheWay { name } }
  }
}

// Fails if a map that was found wouldn't be replaced, since it would look like part of this trial.
// The network file isn't a map, whatever its name.
fn refuse_leftovers(folder: Path, names: [Text], found: [Text], network_file: Path) {
  replaced = Set.of(names)
  for name in found {
    if replaced.has(name) or not is_map_name(name) { continue }
    if not is_network(path_in(folder, name), network_file) { fail LeftoverMap { name } }
  }
}

fn draw_and_save(trial: Trial, folder: Path, names: [Text]) {
  layout = page.Layout.of(trial)
  for hour, name in names {
    // The seed can make a map again, so it isn't worth a sync.
    io.save(path_in(folder, name), page.draw(trial, layout, hour), durable: false)
  }
}

// Replaces an earlier trial's maps, after waiting for any other run that's using the folder.
pub fn save_maps(trial: Trial, folder: Path, network_file: Path) {
  // Nothing is removed or renamed, and no map is lost without a failure.
  claim never uses files except [io.make_folders, io.lock, io.list_names, io.is_same_file, io.save]
  claim if succeeds { io.save never failed and io.save.calls.size == trial.hours }

  // No map is saved over the network file, and a run that's refused for that has saved none.
  claim before io.save(map, _) { is_network(map, network_file) returned false }
  claim if fails NetworkInTheWay(_) { io.save never called }

  io.make_folders(folder)
  _lock = io.lock("{folder}/.")  // With just a slash, a folder that ends in /. would be invalid.

  names = file_names(trial.hours)
  found = io.list_names(folder)
  guard_network(folder, names, found, network_file)
  refuse_leftovers(folder, names, found, network_file)
  draw_and_save(trial, folder, names)
}
