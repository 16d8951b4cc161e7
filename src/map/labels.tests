import /src/network { Network, Substation }
import /src/samples { village }
import /src/units { Meters }
import ./frame { Frame }

fn labels_of(network: Network) -> List<Label> {
  arrange(network, Frame.around(network).positions_of(network))
}

test "a label gives the shortfall, or else the weather" {
  trial = Trial(village(), 1, 7)
  svg = draw(trial, labels_of(trial.network), 23)
  [mill, farm] = svg.text().lines() else panic("both labels have room")
  expect mill.contains(">Mill<") and mill.contains(" °C out<")
  expect farm.contains(">Farm<") and farm.contains(">{trial.reading(1, 23).need - 100} °C short<")
}

test "labels stay on the map, and off each other and the markers" (spots: List<(i8, i8)>) {
  var network = village()
  mill = network.substations[0]
  network.substations = spots.map(((x, y)) => Substation { ..mill, x_m: Meters(x), y_m: Meters(y) })
  frame = Frame.around(network)
  labels = labels_of(network)
  for at, label in labels {
    expect map_area.holds(label.area)
    expect not labels[..at].any(other => other.area.overlaps(label.area))
    for substation in network.substations {
      expect not label.area.overlaps(marker_area(frame.pixel_of(network.place_of(substation))))
    }
  }
}

// A substation at each of these meters east and north of the plant. Two more, in opposite corners,
// make a meter one pixel.
fn network_at(spots: [(Meters, Meters)]) -> Network {
  var network = village()
  mill = network.substations[0]
  corners: List<(Meters, Meters)> = [(-320, -220), (320, 220)]
  network.substations = (spots + corners).map(((x_m, y_m)) => Substation { ..mill, x_m, y_m })
  network
}

// How far east and north of its marker the middle of the first substation's label is.
fn first_label_offset(spots: [(Meters, Meters)]) -> (F64, F64)? {
  network = network_at(spots)
  frame = Frame.around(network)
  at = frame.pixel_of(network.place_of(network.substations[0]))
  area = (try labels_of(network).first_where(label => label.substation == 0)).area
  (area.left + area.width / 2.0 - at.x, at.y - area.top - area.height / 2.0)
}

test "a label stays if another marker is just 1.5 times as far, and moves if it's any nearer" {
  expect first_label_offset([(0, 150), (0, 215)]) == (0.0, 26.0)
  expect first_label_offset([(0, 150), (0, 214.9)]) == (54.0, 0.0)
}

test "a label tries every side before it's left out" {
  var spots: List<(Meters, Meters)> = [(0, 150), (0, 214)]
  blockers: List<(Meters, Meters)> = [(130, 150), (-130, 150), (0, 90)]
  for next, side in [(54.0, 0.0), (-54.0, 0.0), (0.0, -26.0)] {
    expect first_label_offset(spots) == side
    spots.push(blockers[next])
  }

  expect first_label_offset(spots) is none
}

test "the plant's marker counts as another marker" {
  expect first_label_offset([(0, 65), (0, 125), (130, 65), (-130, 65)]) == (0.0, -26.0)
  expect first_label_offset([(0, 64.9), (0, 125), (130, 65), (-130, 65)]) is none
  expect first_label_offset([(0, 0)]) is none
}
