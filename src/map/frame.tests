import /src/samples { village }
import /src/units { Coordinate }

test "north is up, east is right, and both have one scale" {
  frame = Frame.around(village())
  plant = frame.pixel_of(Place { east: 0.0, north: 0.0 })
  northeast = frame.pixel_of(Place { east: 500.0, north: 500.0 })
  expect northeast.x > plant.x
  expect px(northeast.x - plant.x) == px(plant.y - northeast.y)
}

test "the plant and every substation are on the map" (spots: [(Coordinate, Coordinate); 2]) {
  var network = village()
  for index, (x_m, y_m) in spots {
    network.substations[index].x_m = x_m
    network.substations[index].y_m = y_m
  }

  frame = Frame.around(network)
  places = network.substations.map(substation => network.place_of(substation))
  for place in places + [Place { east: 0.0, north: 0.0 }] {
    pixel = frame.pixel_of(place)
    expect map_area.left < pixel.x < map_area.right() and map_area.top < pixel.y < map_area.bottom()
  }
}

test "a place's pixel leads back to it" {
  frame = Frame.around(village())
  place = frame.place_of(frame.pixel_of(Place { east: 700.0, north: -300.0 }))
  expect px(place.east) == 700.0 and px(place.north) == -300.0
}
