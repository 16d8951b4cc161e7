// The key to the markers, and the scale bar.
import markup
import ./frame { Frame, Pixel, map_area, px }
import ./markers { Marker }

pub fn draw(frame: Frame) -> Html {
  left = map_area.left
  y = map_area.bottom() + 18.0
  supplied = Marker.supplied.outline(Pixel { x: left + 78.0, y })
  underheated = Marker.underheated.outline(Pixel { x: left + 166.0, y: y - 1.0 })

  meters = round_length(110.0 * frame.meters_per_pixel)
  length = if meters >= 1000 { "{meters / 1000} km" } else { "{meters} m" }
  """
    <rect class="plant" x="{left}" y="{y - 8.0}" width="16" height="16"/><text x="{left + 22.0}" y="{y + 4.0}">Plant</text>
    <path class="supplied-key" d="{supplied}"/><text x="{left + 89.0}" y="{y + 4.0}">Supplied</text>
    <path class="underheated-key" d="{underheated}"/><text x="{left + 181.0}" y="{y + 4.0}">Underheated</text>
    <path class="scale" d="M{left + 280.0} {y - 2.0}v6h{px(F64(meters) / frame.meters_per_pixel)}v-6"/>
    <text class="note" x="{left + 280.0}" y="{y + 20.0}">{length}</text>

    """
}

// The longest of 1, 2, 5, 10, 20, 50 and so on that fits.
fn round_length(meters: F64) -> Int {
  var power = 1
  while F64(power * 10) <= meters { power *= 10 }
  if F64(power * 5) <= meters {
    power * 5
  } else if F64(power * 2) <= meters {
    power * 2
  } else {
    power
  }
}

test "the scale bar is a round length" {
  expect [11.0, 49.0, 50.0, 999.0, 1000.0].map(meters => round_length(meters))
    == [10, 20, 50, 500, 1000]
}
