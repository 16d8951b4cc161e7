// The outdoor temperature behind the network, as colored bands, and the key to their colors.
import colors { Color }
import markup
import /src/weather { Climate, Weather }
import ./contours { Grid, Spot }
import ./frame { Area, Frame, Pixel, map_area, px }

// Bands of whole degrees. They cover the whole climate, so a color means the same in every hour.
data Bands { coldest: Int, step: Int, count: Int }

const most_bands = 36

fn Bands.of(climate: Climate) -> Bands {
  coldest = climate.coldest().to_int(:floor)
  span = max(climate.warmest().to_int(:ceiling) - coldest, 1)
  step = span.ceil_div(most_bands)
  Bands { coldest, step, count: span.ceil_div(step) }
}

// The temperature at which a band begins.
fn Bands.level(self, band: Int) -> Int { @coldest + band * @step }

// Runs from violet through blue to cream. There's no red, which is kept for shortfalls.
fn Bands.color(self, band: Int) -> Color {
  warmth = (F64(band) + 0.5) / F64(@count)
  hue = (295.0 - 170.0 * warmth * warmth.sqrt()).to_radians()
  chroma = 0.14 - 0.11 * warmth
  colors.oklab(0.5 + 0.49 * warmth.sqrt(), chroma * hue.cos(), chroma * hue.sin())
}

// In pixels, from the coarsest. Each divides the map's width and height.
const cell_sizes = [20, 10, 5]

// With fewer, the straight lines between samples stray from the true temperatures.
const cells_per_detail = 12.0

// The coarsest cell that can show this weather at this scale, if any can.
fn fitting_cell(climate: Climate, frame: Frame) -> Int? {
  detail = climate.detail_meters() / frame.meters_per_pixel
  cell_sizes.first_where(cell => F64(cell) * cells_per_detail <= detail)
}

fn pixel_of(spot: Spot, cell: Int) -> Pixel {
  Pixel { x: map_area.left + spot.column * F64(cell), y: map_area.top + spot.row * F64(cell) }
}

fn nodes_across(pixels: F64, cell: Int) -> Size {
  (pixels.to_int() else panic("the map has a size")) / cell + 1
}

fn sample(weather: Weather, frame: Frame, hour: Size, cell: Int) -> Grid {
  (columns, rows) = (nodes_across(map_area.width, cell), nodes_across(map_area.height, cell))
  values = List.filled_by(columns * rows, at => {
    pixel = pixel_of(Spot { column: F64(at % columns), row: F64(at / columns) }, cell)
    F64(weather.outdoor(frame.place_of(pixel), hour))
  })

  Grid { columns, rows, values }
}

fn path_of(outlines: [List<Spot>], cell: Int) -> Text {
  var path = ""
  for outline in outlines {
    points = outline.map(spot => pixel_of(spot, cell)).map(at => "{px(at.x)} {px(at.y)}")
    path.add("M{points.join(" ")}z")
  }

  path
}

// Each band is painted over the colder ones.
pub fn draw(weather: Weather, frame: Frame, hour: Size) -> Html {
  bands = Bands.of(weather.climate)

  // If no cell fits, the key warns of it, and finer ones would only make the file larger.
  cell = fitting_cell(weather.climate, frame) else cell_sizes[0]
  grid = sample(weather, frame, hour, cell)
  coldest = grid.values.min() else panic("the grid has nodes")
  warmest = grid.values.max() else panic("the grid has nodes")

  var layers = List<Html>()
  for band in 0..bands.count {
    level = F64(bands.level(band))
    is_covered = band + 1 < bands.count and F64(bands.level(band + 1)) <= coldest
    if is_covered or level > warmest { continue }
    path = path_of(grid.outlines(level), cell)
    layers.push("<path class=\"band\" fill=\"{bands.color(band)}\" d=\"{path}\"/>\n")
  }

  Html.join(layers)
}

pub fn draw_key(climate: Climate, frame: Frame, area: Area) -> Html {
  bands = Bands.of(climate)
  width = area.width / F64(bands.count)
  var parts = List<Html>()
  for band in 0..=bands.count {
    x = px(area.left + F64(band) * width)
    if band < bands.count {
      parts.push("""
        <rect x="{x}" y="{area.top}" width="{px(area.right() - x)}" height="{area.height}" fill="{bands.color(band)}"/>
        """)
    }

    if bands.count < 10 or bands.level(band).floor_div(bands.step) % 5 == 0 {
      parts.push("""
        <text class="note middle" x="{x}" y="{area.bottom() + 14.0}">{bands.level(band)}</text>
        """)
    }
  }

  if fitting_cell(climate, frame) is none {
    parts.push("""
      <text class="note end" x="{area.right()}" y="{area.bottom() + 30.0}">The colors are rough: the weather's detail is too fine for this scale.</text>
      """)
  }

  """
    <text class="note end" x="{area.left - 10.0}" y="{area.bottom() - 1.0}">Outdoors, °C</text>{parts}
    """
}
