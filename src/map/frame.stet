// Where things go on the page, in pixels from its top left.
import /src/network { Network }
import /src/weather { Place }

pub data Pixel { x: F64, y: F64 }

pub data Area { left: F64, top: F64, width: F64, height: F64 }

pub fn Area.right(self) -> F64 { @left + @width }

pub fn Area.bottom(self) -> F64 { @top + @height }

pub fn Area.holds(self, other: Area) -> Bool {
  @left <= other.left
    and other.right() <= @right()
    and @top <= other.top
    and other.bottom() <= @bottom()
}

pub fn Area.overlaps(self, other: Area) -> Bool {
  @left < other.right()
    and other.left < @right()
    and @top < other.bottom()
    and other.top < @bottom()
}

pub const map_area = Area { left: 24.0, top: 72.0, width: 760.0, height: 560.0 }

// In pixels, room for the labels of the outermost substations.
const padding = 60.0

// Fits a network into the map, with north up and one scale for both axes.
pub type Frame { center: Place, pub readonly meters_per_pixel: F64 }

pub fn Frame.around(network: Network) -> Frame {
  // These begin at the plant.
  var west = 0.0, east = 0.0, south = 0.0, north = 0.0
  for substation in network.substations {
    place = network.place_of(substation)
    (west, east) = (min(west, place.east), max(east, place.east))
    (south, north) = (min(south, place.north), max(north, place.north))
  }

  to_fit = max(
    (east - west) / (map_area.width - 2.0 * padding),
    (north - south) / (map_area.height - 2.0 * padding),
  )
  Frame {
    center: Place { east: (west + east) / 2.0, north: (south + north) / 2.0 },
    meters_per_pixel: max(to_fit, 0.1),  // A network that's all in one spot still needs a scale.
  }
}

pub fn Frame.pixel_of(self, place: Place) -> Pixel {
  Pixel {
    x: map_area.left + map_area.width / 2.0 + (place.east - @center.east) / @meters_per_pixel,
    y: map_area.top + map_area.height / 2.0 - (place.north - @center.north) / @meters_per_pixel,
  }
}

// The middle of each marker. The substations' are in the network's order.
pub data Positions { plant: Pixel, substations: List<Pixel> }

// Every place is measured from the plant.
const plant_place = Place { east: 0.0, north: 0.0 }

pub fn Frame.positions_of(self, network: Network) -> Positions {
  Positions {
    plant: @pixel_of(plant_place),
    substations: network.substations.map(substation => @pixel_of(network.place_of(substation))),
  }
}

pub fn Frame.place_of(self, pixel: Pixel) -> Place {
  Place {
    east: @center.east + (pixel.x - map_area.left - map_area.width / 2.0) * @meters_per_pixel,
    north: @center.north - (pixel.y - map_area.top - map_area.height / 2.0) * @meters_per_pixel,
  }
}

// The SVG's coordinates are rounded to whole tenths of a pixel.
pub fn tenths(coordinate: F64) -> F64 { (coordinate * 10.0).round() }

// A coordinate as the SVG has it.
pub fn px(coordinate: F64) -> F64 { tenths(coordinate) / 10.0 }
