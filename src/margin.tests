import ./samples { plant_with }
import ./units { Difference }

fn hotter(
  ramp: Difference,
  start: Celsius?,
  margin: Margin,
  without: List<Celsius>,
) -> List<Celsius> {
  add_margin(
    Schedule { lead_hours: 2, settings: without },
    plant_with(ramp),
    start,
    margin,
  ).settings
}

test "every choice is hotter, also before the trial and at the floor" {
  expect hotter(5, none, 2.5, [80, 75, 70, 70, 75]) == [82.5, 77.5, 72.5, 72.5, 77.5]
  expect hotter(5, none, 20, [80, 75, 70, 70, 75]) == [100, 95, 90, 90, 95]
}

test "the water that a start leaves in the pipes stays as it is" {
  expect hotter(5, 80, 2, [80, 80, 83, 88, 83]) == [80, 80, 85, 90, 85]
}

test "a margin stops at the ceiling" {
  expect hotter(5, none, 3, [92, 97, 97.01, 100, 95]) == [95, 100, 100, 100, 98]
}

test "from a start, the plant gains its margin as fast as the ramp limit allows" {
  expect hotter(5, 80, 7, [80, 80, 85, 90, 90, 90, 85]) == [80, 80, 85, 90, 95, 97, 92]
  expect hotter(5, 80, 12, [80, 80, 75, 70, 70]) == [80, 80, 85, 82, 82]
}

test "a plant that can't ramp only has a margin if it chose its first setting" {
  expect hotter(0, 80, 2, [80, 80, 80]) == [80, 80, 80]
  expect hotter(0, none, 2, [80, 80, 80]) == [82, 82, 82]
}

test "the widest limits leave room for the margin's arithmetic" {
  plant = Plant { x_m: 0, y_m: 0, floor_c: -1000, ceiling_c: 1000, ramp_c_per_hour: 2000 }
  without = Schedule { lead_hours: 0, settings: [1000, -1000, 1000] }
  expect add_margin(without, plant, 1000, 20).settings == [1000, -980, 1000]
}
