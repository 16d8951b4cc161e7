// Reads a finished map, for tests of what its reader would see.

pub fn between(text: Str, start: Str, end: Str) -> Str {
  (_, some(rest)) = text.cut_text(start) else panic("the element has this")
  rest.cut_text(end).0
}

pub fn number(text: Str) -> F64 { text.to_float() else panic("a coordinate") }

// The middle of a marker or a label. It's in tenths of a pixel, so that distances compare exactly.
data Spot { name: Text, x: Int, y: Int }

fn tenths(text: Str) -> Int {
  (number(text) * 10.0).round().to_int() else panic("it's on the page")
}

// An element's x and y, and how far its middle is from there.
fn spot_of(name: Str, element: Str, right: Int, down: Int) -> Spot {
  (x, y) = (between(element, " x=\"", "\""), between(element, " y=\"", "\""))
  Spot { name, x: tenths(x) + right, y: tenths(y) + down }
}

// The plant's marker comes first, and has no name.
fn marker_spots(svg: Str) -> List<Spot> {
  var spots: List<Spot> = [spot_of("", between(svg, `<rect class="plant"`, "/>"), 80, 80)]

  // A circle's path starts at its left, and a triangle's at its lowest corner.
  for (class, next, right, down) in [("supplied", "a", 50, 0), ("underheated", "l", 0, -100)] {
    for marker in svg.split_text("<path class=\"{class}\"")[1..] {
      [x, y] = between(marker, "d=\"M", next).words().list() else panic("a point")
      name = between(marker, "<title>", ": needs")
      spots.push(Spot { name, x: tenths(x) + right, y: tenths(y) + down })
    }
  }

  spots
}

// A label's middle is between its two lines, 3 pixels below the name's baseline.
fn label_spots(svg: Str) -> List<Spot> {
  svg.split_text("<text class=\"label")[1..]
    .map(label => { spot_of(between(label, ">", "<"), label, 0, 30) })
}

fn squared_distance(a: Spot, b: Spot) -> Int { (a.x - b.x).pow(2) + (a.y - b.y).pow(2) }

// The names of the labels that have another marker less than 1.5 times as far away as their own.
pub fn misleading_labels(svg: Str) -> List<Text> {
  markers = marker_spots(svg)
  label_spots(svg).filter_map(label => {
    own = markers.first_where(marker => marker.name == label.name) else panic("it has a marker")
    is_misleading = markers.any(other => {
      other.name != label.name
        and 4 * squared_distance(label, other) < 9 * squared_distance(label, own)
    })

    if is_misleading { label.name } else { none }
  })
}
