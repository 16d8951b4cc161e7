// Whether a trial of some length saves a map with this name.
fn some_trial_saves(name: Str) -> Bool {
  shape = name.char_list().map(c => if c.is_digit() { "#" } else { "{c}" }).join("")
  [3, 4, 5, 6].any(width => shape == "day-{"#".repeat(width)}-hour-##.svg")
    and name[4..name.size - 12].to_int() is some(day)
    and 1 <= day <= 100_000
    and name[name.size - 6..name.size - 4] < "24"
}

const insertions: List<Text> = ["", "0", "2", "4", "-", "+", ".", "x", " copy", "-hour-", ".svg"]

test "a file is taken for a map exactly when some trial saves one with its name" {
  map = each("day-001-hour-00.svg", "day-0999-hour-23.svg", "day-100000-hour-19.svg")
  for at in 0..=map.size {
    for rest in at..=min(at + 3, map.size) {
      names = insertions.map(insertion => "{map[..at]}{insertion}{map[rest..]}")
      expect names.filter(name => is_map_name(name)) == names.filter(name => some_trial_saves(name))
    }
  }
}

test "every map of a trial is known as one" {
  days = each(1, 999, 1000)
  expect file_names(days * 24).all(name => some_trial_saves(name) and is_map_name(name))
}

test "names sort in time order" {
  expect file_names(48)[25] == "day-002-hour-01.svg"
  expect file_names(1000 * 24).is_sorted()
}
