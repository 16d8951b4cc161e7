// Reads a finished map, for tests of what its reader would see.
import ./arial { drawn_width }
import ./contours { Spot }
import ./frame { Area }

fn between(text: Str, start: Str, end: Str) -> Str {
  (_, some(rest)) = text.cut_text(start) else panic("the element has this")
  rest.cut_text(end).0
}

fn number(text: Str) -> F64 { text.to_float() else panic("a coordinate") }

// `text` ends at the next tag, and `rest` is all that follows the start tag.
data Element { attributes: Str, text: Str, rest: Str }

// The elements that have this as their first class, in the order that they're painted.
fn elements(svg: Str, tag: Str, class: Str) -> List<Element> {
  svg.split_text("<{tag} class=\"{class}")[1..].filter_map(source => {
    if not source.starts_with("\"") and not source.starts_with(" ") { return none }
    (attributes, some(rest)) = source.cut('>') else panic("a tag ends")
    Element { attributes, text: rest.cut('<').0, rest }
  })
}

fn Element.attribute(self, name: Str) -> Text { between(@attributes, " {name}=\"", "\"") }

fn Element.position(self) -> (F64, F64) { (number(@attribute("x")), number(@attribute("y"))) }

// The heading's second line, which ends with how many are underheated.
pub fn summary_line(svg: Str) -> Text { elements(svg, "text", "note")[0].text }

// The heading's third line, which names them.
pub fn roll_line(svg: Str) -> Text { elements(svg, "text", "roll")[0].text }

// One color of the background. Its outlines are in pixels.
pub data Layer { fill: Text, outlines: List<List<Spot>> }

pub fn layers_of(svg: Str) -> List<Layer> {
  elements(svg, "path", "band").map(band => {
    outlines = band.attribute("d").split('z').filter(part => not part.is_empty()).map(part => {
      numbers = part.trim_prefix("M").words().map(word => number(word))
      List.filled_by(numbers.size / 2, at => Spot {
        column: numbers[2 * at],
        row: numbers[2 * at + 1],
      })
    })

    Layer { fill: band.attribute("fill"), outlines }
  })
}

// The middle of a marker or a label, in pixels, with the name of its substation.
data Middle { name: Text, x: F64, y: F64 }

// A circle's path starts at its left, and a triangle's at its lowest corner.
fn markers(svg: Str, class: Str) -> List<Middle> {
  (next, right, down) = if class == "supplied" { ("a", 5.0, 0.0) } else { ("l", 0.0, -10.0) }
  elements(svg, "path", class).map(marker => {
    [x, y] = between(marker.attribute("d"), "M", next).words().list() else panic("a point")
    name = between(marker.rest, "<title>", ": needs")
    Middle { name, x: number(x) + right, y: number(y) + down }
  })
}

fn plant_marker(svg: Str) -> Middle {
  (left, top) = elements(svg, "rect", "plant")[0].position()
  Middle { name: "", x: left + 8.0, y: top + 8.0 }
}

// A label's middle is between its two lines, 3 pixels below the name's baseline.
fn labels(svg: Str) -> List<Middle> {
  elements(svg, "text", "label").map(label => {
    (x, baseline) = label.position()
    Middle { name: label.text, x, y: baseline + 3.0 }
  })
}

// The names of the substations whose markers are "supplied", or "underheated".
pub fn marked(svg: Str, class: Str) -> List<Text> { markers(svg, class).map(marker => marker.name) }

// What each underheated marker covers.
pub fn triangle_areas(svg: Str) -> List<Area> {
  markers(svg, "underheated")
    .map(at => Area { left: at.x - 10.0, top: at.y - 7.0, width: 20.0, height: 17.0 })
}

// What each label's name covers, as a viewer draws it.
pub fn name_areas(svg: Str) -> List<Area> {
  labels(svg).map(at => {
    width = drawn_width(at.name)
    Area { left: at.x - width / 2.0, top: at.y - 13.0, width, height: 13.0 }
  })
}

// It's in tenths of a pixel, so that distances compare exactly.
fn squared_distance(a: Middle, b: Middle) -> Int {
  [a.x - b.x, a.y - b.y].sum(pixels => {
    ((pixels * 10.0).round().to_int() else panic("it's on the page")).pow(2)
  })
}

// The names of the labels that have another marker less than 1.5 times as far away as their own.
pub fn misleading_labels(svg: Str) -> List<Text> {
  spots = markers(svg, "supplied") + markers(svg, "underheated") + [plant_marker(svg)]
  labels(svg).filter_map(label => {
    own = spots.first_where(marker => marker.name == label.name) else panic("it has a marker")
    is_misleading = spots.any(other => {
      other.name != label.name
        and 4 * squared_distance(label, other) < 9 * squared_distance(label, own)
    })

    if is_misleading { label.name } else { none }
  })
}
