// Saves a trial's maps, one file for each hour.
import io
import /src/trial { Trial, most_days }
import ./page

pub data LeftoverMap { name: Text }

LeftoverMap is Shown {
  fn text(self) -> LogLine {
    "{@name} is from a trial of another length. Remove the old maps, or choose another --out"
  }
}

fn file_name(day: Int, width: Int, hour: Int) -> Text {
  "day-{day.zero_pad(width)}-hour-{hour.zero_pad(2)}.svg"
}

// A trial's day numbers all have one width, so that the names sort in time order.
fn day_width(days: Int) -> Int { max(3, "{days}".size) }

fn file_names(hours: Size) -> List<Text> {
  width = day_width(hours / 24)
  List.filled_by(hours, hour => file_name(hour / 24 + 1, width, hour % 24))
}

// Any other file is the user's own, however much its name looks like a map's.
fn is_map_name(name: Str) -> Bool {
  ["day", digits, "hour", ending] = name.split('-').list() else return false
  day = digits.to_int() else return false
  hour = ending.trim_suffix(".svg").to_int() else return false
  1 <= day <= most_days
    and 0 <= hour < 24
    and day_width(1) <= digits.size <= day_width(most_days)
    and name == file_name(day, digits.size, hour)
}

// Replaces an earlier trial's maps. It refuses to start if any would be left over, since they'd
// look like part of this trial.
pub fn save_maps(trial: Trial, folder: Path) {
  // Nothing is removed or renamed, and no map is lost without a failure.
  claim never uses files except [io.make_folders, io.lock, io.list_names, io.save]
  claim if succeeds { io.save never failed and io.save.calls.size == trial.hours }

  io.make_folders(folder)
  _lock = io.lock("{folder}/.")  // With just a slash, a folder that ends in /. would be invalid.

  names = file_names(trial.hours)
  replaced = Set.of(names)
  for name in io.list_names(folder) {
    if not replaced.has(name) and is_map_name(name) { fail LeftoverMap { name } }
  }

  layout = page.Layout.of(trial)
  for hour, name in names {
    // The seed can make a map again, so it isn't worth a sync.
    io.save("{folder}/{name}", page.draw(trial, layout, hour), durable: false)
  }
}
