// The chart under the map. It shows the plant's schedule running ahead of the network's need.
import markup
import /src/trial { Trial }
import /src/units { Celsius }
import ./frame { Area, px }

const chart_area = Area { left: 104.0, top: 716.0, width: 680.0, height: 110.0 }

// A longer trial is shown one stretch at a time.
const most_hours = 120

pub type Timeline {
  highest_needs: List<Celsius>,  // of any substation, for each hour
  low: F64,
  high: F64,
}

pub fn Timeline.of(trial: Trial) -> Timeline {
  highest_needs = List.filled_by(trial.hours, hour => {
    trial.loads.map(load => load.needs[hour]).max() else panic("a network has substations")
  })

  var low = trial.network.plant.floor_c, high = trial.network.plant.ceiling_c
  for need in highest_needs { (low, high) = (min(low, need), max(high, need)) }
  Timeline { highest_needs, low: F64(low) - 2.0, high: F64(high) + 2.0 }
}

fn Timeline.y_of(self, temperature: Celsius) -> F64 {
  px(chart_area.bottom() - (F64(temperature) - @low) / (@high - @low) * chart_area.height)
}

// A line that holds each temperature for one hour.
fn Timeline.steps(self, temperatures: [Celsius], hour_width: F64) -> Text {
  var path = "M{chart_area.left} {@y_of(temperatures[0])}"
  for at, temperature in temperatures {
    path.add("V{@y_of(temperature)}H{px(chart_area.left + F64(at + 1) * hour_width)}")
  }

  path
}

// The line and its entry in the key. They're styled here and not in style.html, which is also part
// of the maps that have no such line.
fn Timeline.draw_best_case(self, settings: [Celsius], hour_width: F64) -> Html {
  Area { left, top, .. } = chart_area
  """
    <g fill="none" stroke="#2f8fe0" stroke-width="4" stroke-opacity="0.55"><path class="best-case" d="M{left + 360.0} {top - 12.0}h20"/>
    <path class="best-case" d="{@steps(settings, hour_width)}"/></g><text x="{left + 386.0}" y="{top - 8.0}">Best case setting</text>

    """
}

pub fn Timeline.draw(self, trial: Trial, hour: Size) -> Html {
  first = hour - hour % most_hours
  count = min(most_hours, trial.hours - first)
  hour_width = chart_area.width / F64(min(most_hours, trial.hours))
  settings = List.filled_by(count, at => trial.schedule.setting_at((first + at) * 60))
  best_case: Html = if trial.options.is_empty() {
    ""
  } else {
    @draw_best_case(
      List.filled_by(count, at => trial.best_case.setting_at((first + at) * 60)),
      hour_width,
    )
  }

  Area { left, top, width, height } = chart_area

  var days = List<Html>()
  for at in 0..count by 24 {
    x = px(left + F64(at) * hour_width)
    days.push("""
      <path class="grid" d="M{x} {top}v{height + 16.0}"/><text class="note" x="{x + 4.0}" y="{top + height + 14.0}">day {(first + at) / 24 + 1}</text>
      """)
  }

  plant = trial.network.plant
  (floor_y, ceiling_y) = (@y_of(plant.floor_c), @y_of(plant.ceiling_c))
  """
    <path class="setting" d="M{left} {top - 12.0}h20"/><text x="{left + 26.0}" y="{top - 8.0}">Plant setting</text>
    <path class="need" d="M{left + 116.0} {top - 12.0}h20"/><text x="{left + 142.0}" y="{top - 8.0}">Highest need at any substation, °C</text>
    <rect x="{left}" y="{top}" width="{width}" height="{height}" fill="#f3f6f9"/>{days}
    <rect class="now" x="{px(left + F64(hour - first) * hour_width)}" y="{top}" width="{px(hour_width)}" height="{height}"/>
    <path class="limit" d="M{left} {floor_y}h{width}M{left} {ceiling_y}h{width}"/>
    <text class="note end" x="{left - 6.0}" y="{px(ceiling_y - 1.0)}">ceiling {plant.ceiling_c.text().without_trailing_zeros()}</text>
    <text class="note end" x="{left - 6.0}" y="{px(floor_y + 11.0)}">floor {plant.floor_c.text().without_trailing_zeros()}</text>
    {best_case}<path class="need" d="{@steps(@highest_needs[first..first + count], hour_width)}"/>
    <path class="setting" d="{@steps(settings, hour_width)}"/>

    """
}
