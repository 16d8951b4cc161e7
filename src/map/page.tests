import /src/network { Network, Plant, Substation }
import /src/samples { Sketch, network_of, still_climate, village }
import /src/units { Meters }
import /src/weather { Climate }
import ./arial { drawn_width, measured_chars }
import ./frame { map_area }
import ./read_back {
  marked, misleading_labels, name_areas, roll_line, summary_line, triangle_areas,
}

fn page_of(trial: Trial, hour: Size) -> Text { draw(trial, Layout.of(trial), hour) }

test "a map marks exactly the substations that some minute left short" {
  trial = Trial(village(), 2, 7)
  var hours_short = 0
  for hour in 0..48 {
    var short = List<Text>(), supplied = List<Text>()
    for index, (name, delay) in [("Mill", 10), ("Farm", 150)] {
      need = trial.loads[index].needs[hour]
      received = List.filled_by(60, minute => trial.schedule.setting_at(hour * 60 + minute - delay))
      if received.any(water => water < need) { short.push(name) } else { supplied.push(name) }
    }

    svg = page_of(trial, hour)
    expect marked(svg, "underheated") == short and marked(svg, "supplied") == supplied
    expect svg.contains("{short.size} of 2 substations underheated")
    hours_short += short.size
  }

  expect 0 < hours_short < 48
}

test "any network within the ranges can be drawn" (
  plant: Plant,
  drawn: [Substation; 2],
  climate: Climate,
  seed: u64,
  asked: Options,
) {
  substations = List.filled_by(2, at => Substation { ..drawn[at], name: "S{at}" })
  start = asked.start.map(start => min(max(start, plant.floor_c), plant.ceiling_c))
  options = Options { ..asked, start }
  trial = Trial(Network { plant, substations, climate }, 1, seed, options)
  svg = page_of(trial, 23)
  expect marked(svg, "underheated").size + marked(svg, "supplied").size == 2
  expect svg.contains(`class="band"`)
  expect not svg.lower_ascii().contains("nan") and not svg.lower_ascii().contains("inf")
}

test "a name can't break the SVG" {
  var network = village()
  network.substations[0].name = "<b>A & B\u{1}"
  svg = page_of(Trial(network, 1, 7), 0)
  expect svg.contains("&lt;b&gt;A &amp; B")
    and not svg.contains("<b>")
    and not svg.contains("\u{1}")
}

test "the heading names the underheated, worst first" {
  var network = village()
  network.plant.ceiling_c = 70
  expect page_of(Trial(network, 1, 7), 23).contains(">Short of heat: Farm, Mill<")
  expect not page_of(Trial(village(), 1, 7), 0).contains("Short of heat")
}

test "the heading names the forecast and the start, where given" {
  (options, named) = each(
    (Options {}, ""),
    (Options { forecast: 0 }, " · forecast 0 h"),
    (Options { start: 78.5 }, " · start 78.50 °C"),
    (Options { forecast: 12, start: 70 }, " · forecast 12 h · start 70.00 °C"),
  )
  expect page_of(Trial(village(), 1, 7, options), 0).contains(">Seed 7{named} · plant set to ")
}

test "the heading names the margin after the other options" {
  (options, named) = each(
    (Options { margin: 0 }, "margin 0.00 °C"),
    (
      Options { forecast: 12, start: 70, margin: 2.5 },
      "forecast 12 h · start 70.00 °C · margin 2.50 °C",
    ),
  )
  expect page_of(Trial(village(), 1, 7, options), 0)
    .contains("y=\"47\">Seed 7 · {named} · plant set to ")
}

test "a heading that a margin makes too long is squeezed to the map's width" {
  var network = village()
  network.plant.floor_c = -1000
  options = Options { forecast: 240, start: -1000 }
  seed = u64.max_value()
  expect page_of(Trial(network, 1, seed, Options { ..options, margin: 20 }), 0)
    .contains("textLength=\"760\" lengthAdjust=\"spacingAndGlyphs\">Seed {seed} · ")
  expect not page_of(Trial(network, 1, seed, options), 0).contains("textLength")
}

test "with a margin alone, the markers follow the hotter schedule, and give the causes" {
  var network = village()
  network.climate = still_climate(-14)
  trial = Trial(network, 1, 7, Options { margin: 3 })
  expect page_of(trial, 0).contains(
    "<title>Farm: needs 104.00 °C, receives 100.00 °C; "
      + "short by ceiling 4.00 °C, by start 0.00 °C, by forecast 0.00 °C</title>"
  )

  // Farm's last water has left, so without the margin the plant would have cooled to 96.
  expect page_of(trial, 23).contains("<title>Mill: needs 81.00 °C, receives 99.00 °C</title>")
}

test "with a start, only an underheated marker's tooltip gives the causes" {
  var network = village()
  network.climate = still_climate(-14)
  svg = page_of(Trial(network, 1, 7, Options { start: 85 }), 0)
  expect svg.contains("<title>Mill: needs 81.00 °C, receives 85.00 °C</title>")
  expect svg.contains(
    "<title>Farm: needs 104.00 °C, receives 85.00 °C; "
      + "short by ceiling 4.00 °C, by start 15.00 °C, by forecast 0.00 °C</title>"
  )
  expect page_of(Trial(network, 1, 7), 0)
    .contains("<title>Farm: needs 104.00 °C, receives 100.00 °C</title>")
}

test "names that don't fit in the heading are counted" {
  expect roll_call(["a".repeat(50), "b".repeat(50), "c"])
    == "Short of heat: {"a".repeat(50)} and 2 more"
}

// A map on which `short` of the substations are underheated.
fn page_with(short: Int, total: Int) -> Text {
  var network = village()
  network.climate = still_climate(-30)
  (mill, farm) = (network.substations[0], network.substations[1])
  network.substations = List.filled_by(total, at => {
    Substation { ..if at < short { farm } else { mill }, name: "S{at}" }
  })

  page_of(Trial(network, 1, 7), 0)
}

test "a heading's counts have their thousands commas" {
  svg = page_with(1200, 1200)
  expect summary_line(svg).ends_with(" · 1,200 of 1,200 substations underheated")
  expect roll_line(svg).ends_with(", S18 and 1,181 more")
  expect summary_line(page_with(999, 1000)).ends_with(" · 999 of 1,000 substations underheated")
  expect roll_call(List.filled(1200, "W".repeat(99))) == "Short of heat: 1,200 substations"
}

test "a name in capitals doesn't cover its substation's shortfall marker" {
  var network = village()
  network.substations[1].name = "WOHNANLAGE MOOSWEG 23"
  network.substations[1].x_m = -20_000
  network.substations[0].y_m = 2000  // At this scale, Mill would be too near the plant for a label.
  svg = page_of(Trial(network, 1, 7), 23)
  [_, name] = name_areas(svg) else panic("both labels have room")
  [triangle] = triangle_areas(svg) else panic("only this one is short")
  expect not name.overlaps(triangle)
}

// Thirty substations, all short of heat, whose names are runs of one character. Each is `rise`
// meters north of the last.
fn crowded_page(letter: Char, longest: Int, rise: Int = 100) -> Text {
  var network = village()
  farm = network.substations[1]
  network.substations = List.filled_by(30, at => Substation {
    ..farm,
    name: "{at}{"{letter}".repeat(longest * (30 - at) / 30)}",
    x_m: Meters(at * 7 % 30 * 300),
    y_m: Meters(at * rise),
  })

  network.climate = still_climate(-30)
  page_of(Trial(network, 1, 7), 0)
}

test "in any letters, a label's name is on the map, and off the markers and the other names" {
  (rise, fewest_labels) = each((100, 5), (200, 20))
  svg = crowded_page(each(measured_chars()), 24, rise)
  (names, triangles) = (name_areas(svg), triangle_areas(svg))
  expect names.size >= fewest_labels and triangles.size == 30
  for at, name in names {
    expect map_area.holds(name)
    expect not triangles.any(triangle => triangle.overlaps(name))
    expect not names[..at].any(other => other.overlaps(name))
  }
}

type NameLength = Int where 0 <= it <= 24

// Each substation has a neighbor within about a long label's width, on any side.
test "every label is plainly nearest its own marker" (pairs: [(Sketch, i8, i8, NameLength); 8]) {
  var network = network_of(pairs.flat_map(((sketch, _, _, _)) => [sketch, sketch]))
  pixel = Frame.around(network).meters_per_pixel.ceil().to_int() else panic("a map has a scale")
  for at, (_, east, north, length) in pairs {
    edit neighbor = network.substations[2 * at]
    neighbor.name = "{neighbor.name}{"x".repeat(length)}"
    neighbor.x_m += Meters(Int(east) * pixel)
    neighbor.y_m += Meters(Int(north) * pixel)
  }

  expect misleading_labels(page_of(Trial(network, 1, 7), 23)) == []
}

test "in any letters, the heading fits the page, and names or counts everyone who's short" {
  svg = crowded_page(each(measured_chars()), each(8, 24, 120))
  roll = roll_line(svg)
  expect drawn_width(roll) <= map_area.width
  if roll != "Short of heat: 30 substations" {
    (named, more) = roll.trim_suffix(" more").cut_text(" and ")
    expect named.split_text(", ").size + (more?.to_int() else 0) == 30
  }
}

test "no text is painted over a marker, however wide a viewer's font is" {
  (_, some(after_markers_begin)) =
    page_of(Trial(village(), 1, 7), 23).cut_text(`class="supplied"`) else panic("Mill is supplied")
  expect not after_markers_begin.contains(`class="label`)
}
