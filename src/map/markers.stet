// The plant, its pipes and the substations.
import markup
import /src/trial { Causes, Trial }
import ./frame { Pixel, Positions, px }

// The two differ in shape as well as color, so that they can be told apart in print.
pub type Marker = supplied | underheated

fn marker_for(trial: Trial, substation: Size, hour: Size) -> Marker {
  require substation < trial.loads.size and hour < trial.hours
  claim (result is :underheated) == trial.runs_short(substation, hour)

  if trial.reading(substation, hour).is_underheated() { :underheated } else { :supplied }
}

pub fn Marker.outline(self, at: Pixel) -> Text {
  match self {
    :supplied => "M{px(at.x - 5.0)} {px(at.y)}a5 5 0 0 0 10 0a5 5 0 0 0-10 0z"
    :underheated => "M{px(at.x)} {px(at.y + 10.0)}l-10-17h20z"
  }
}

pub fn draw_pipes(positions: Positions) -> Html {
  Positions { plant, substations } = positions
  var pipes = ""
  for at in substations {
    pipes.add("M{px(plant.x)} {px(plant.y)}L{px(at.x)} {px(at.y)}")
  }

  // Many pipes would hide the weather.
  opacity = (8.0 / F64(substations.size)).clamp(0.05, 0.35)
  "<path class=\"pipe\" stroke-opacity=\"{opacity.to_fixed(2)}\" d=\"{pipes}\"/>\n"
}

pub fn draw(trial: Trial, positions: Positions, hour: Size) -> Html {
  plant = positions.plant
  var supplied = List<Html>(), underheated = List<Html>()
  for index, substation in trial.network.substations {
    at = positions.substations[index]
    reading = trial.reading(index, hour)
    marker = marker_for(trial, index, hour)
    var tooltip = "{substation.name}: needs {reading.need} °C, receives {reading.received} °C"
    if marker is :underheated and not trial.options.is_empty() {
      Causes { ceiling, start, forecast } = trial.causes(index, hour)
      tooltip.add("; short by ceiling {ceiling} °C, by start {start} °C, by forecast {forecast} °C")
    }

    edit layer = if marker is :underheated { underheated } else { supplied }
    layer.push(
      "<path class=\"{marker.name}\" d=\"{marker.outline(at)}\"><title>{tooltip}</title></path>\n"
    )
  }

  // Shortfalls come last, so that nothing hides one.
  """
    <rect class="plant" x="{px(plant.x - 8.0)}" y="{px(plant.y - 8.0)}" width="16" height="16"/>
    {supplied}{underheated}
    """
}
