// Saves a trial's maps, one file for each hour.
import io
import /src/trial { Trial }
import ./page

pub data LeftoverMap { name: Text }

LeftoverMap is Shown {
  fn text(self) -> LogLine {
    "{@name} is from a trial of another length. Remove the old maps, or choose another --out"
  }
}

// Day numbers all have one width, so that the names sort in time order.
fn file_names(hours: Size) -> List<Text> {
  width = max(3, "{hours / 24}".size)
  List.filled_by(hours, hour => {
    "day-{(hour / 24 + 1).zero_pad(width)}-hour-{(hour % 24).zero_pad(2)}.svg"
  })
}

fn is_map_name(name: Str) -> Bool {
  name.starts_with("day-") and name.contains("-hour-") and name.ends_with(".svg")
}

// Replaces an earlier trial's maps. It refuses to start if any would be left over, since they'd
// look like part of this trial.
pub fn save_maps(trial: Trial, folder: Path) {
  // Nothing is removed or renamed, and no map is lost without a failure.
  claim never uses files except [io.make_folders, io.lock, io.list_names, io.save]
  claim if succeeds { io.save never failed and io.save.calls.size == trial.hours }

  io.make_folders(folder)
  _lock = io.lock("{folder}/")

  names = file_names(trial.hours)
  replaced = Set.of(names)
  for name in io.list_names(folder) {
    if is_map_name(name) and not replaced.has(name) { fail LeftoverMap { name } }
  }

  layout = page.Layout.of(trial)
  for hour, name in names {
    // The seed can make a map again, so it isn't worth a sync.
    io.save("{folder}/{name}", page.draw(trial, layout, hour), durable: false)
  }
}

test "names sort in time order" {
  expect file_names(48)[25] == "day-002-hour-01.svg"
  expect file_names(1000 * 24).is_sorted()
}
