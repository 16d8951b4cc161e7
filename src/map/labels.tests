import /src/network { Substation }
import /src/samples { village }
import /src/units { Meters }

test "a label gives the shortfall, or else the weather" {
  trial = Trial(village(), 1, 7)
  svg = draw(trial, arrange(trial.network, Frame.around(trial.network)), 23)
  [mill, farm] = svg.text().lines() else panic("both labels have room")
  expect mill.contains(">Mill<") and mill.contains(" °C out<")
  expect farm.contains(">Farm<") and farm.contains(">{trial.reading(1, 23).need - 100} °C short<")
}

test "labels stay on the map, and off each other and the markers" (spots: List<(i8, i8)>) {
  var network = village()
  mill = network.substations[0]
  network.substations = spots.map(((x, y)) => Substation { ..mill, x_m: Meters(x), y_m: Meters(y) })
  frame = Frame.around(network)
  labels = arrange(network, frame)
  for at, label in labels {
    expect map_area.holds(label.area)
    expect not labels[..at].any(other => other.area.overlaps(label.area))
    for substation in network.substations {
      expect not label.area.overlaps(marker_area(frame.pixel_of(network.place_of(substation))))
    }
  }
}
