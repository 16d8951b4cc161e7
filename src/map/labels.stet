// Each substation's name, with its shortfall if it has one, and otherwise its outdoor temperature.
import markup
import /src/network { Network }
import /src/trial { Trial }
import ./frame { Area, Pixel, Positions, map_area, px, tenths }
import ./lettering

pub data Label { substation: Size, area: Area }

const narrowest_label = 84.0  // room for the second line
const label_height = 28.0
const marker_reach = 11.0

fn marker_area(at: Pixel) -> Area {
  size = 2.0 * marker_reach
  Area { left: at.x - marker_reach, top: at.y - marker_reach, width: size, height: size }
}

// Above, below, right of and left of the marker. The side away from the plant comes first, since
// the pipe isn't there.
fn choices(at: Pixel, plant: Pixel, width: F64) -> [Area; 4] {
  centered = Area {
    left: at.x - width / 2.0,
    top: at.y - label_height / 2.0,
    width,
    height: label_height,
  }

  gap = marker_reach + 1.0
  above = Area { ..centered, top: at.y - gap - label_height }
  below = Area { ..centered, top: at.y + gap }
  right = Area { ..centered, left: at.x + gap }
  left = Area { ..centered, left: at.x - gap - width }
  if at.y <= plant.y { [above, right, left, below] } else { [below, right, left, above] }
}

// A point as the SVG has it, in whole tenths of a pixel, so that distances compare exactly.
data Drawn { x: F64, y: F64 }

fn Drawn.at(x: F64, y: F64) -> Drawn { Drawn { x: tenths(x), y: tenths(y) } }

fn Drawn.squared_distance(self, other: Drawn) -> F64 {
  (across, down) = (@x - other.x, @y - other.y)
  across * across + down * down
}

// From the label's middle, every other marker is at least one and a half times as far as its own.
fn is_plainly_nearest(label: Area, markers: [Drawn], own: Size) -> Bool {
  middle = Drawn.at(label.left + label.width / 2.0, label.top + label.height / 2.0)
  least = 1.5 * 1.5 * middle.squared_distance(markers[own])
  for index, marker in markers {
    if index != own and middle.squared_distance(marker) < least { return false }
  }

  true
}

// A label keeps its place in every hour. It's left out if on every side it has no room or could be
// taken for another marker's, and the marker's tooltip still has the name.
pub fn arrange(network: Network, positions: Positions) -> List<Label> {
  spots = positions.substations + [positions.plant]
  markers = spots.map(at => Drawn.at(at.x, at.y))
  var taken = spots.map(at => marker_area(at)), labels = List<Label>()
  for index, substation in network.substations {
    width = max(lettering.width_of(substation.name), narrowest_label)
    for area in choices(spots[index], positions.plant, width) {
      if not map_area.holds(area) or not is_plainly_nearest(area, markers, index) { continue }
      if taken.any(other => other.overlaps(area)) { continue }
      taken.push(area)
      labels.push(Label { substation: index, area })
      break
    }
  }

  labels
}

pub fn draw(trial: Trial, labels: [Label], hour: Size) -> Html {
  Html.join(labels.map(label => draw_label(trial, label, hour)))
}

fn draw_label(trial: Trial, label: Label, hour: Size) -> Html {
  substation = trial.network.substations[label.substation]
  reading = trial.reading(label.substation, hour)
  (class, detail) = if reading.is_underheated() {
    ("label short", "{reading.shortfall()} °C short")
  } else {
    ("label", "{trial.weather.outdoor(trial.network.place_of(substation), hour)} °C out")
  }

  x = px(label.area.left + label.area.width / 2.0)
  """
    <text class="{class}" x="{x}" y="{px(label.area.top + 11.0)}">{substation.name}<tspan x="{x}" dy="13">{detail}</tspan></text>

    """
}
