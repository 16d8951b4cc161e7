// One hour's SVG file.
import markup
import /src/trial { Trial, hour_label }
import /src/units { Degrees }
import ./field
import ./frame { Area, Frame }
import ./labels { Label, arrange }
import ./legend
import ./markers
import ./timeline { Timeline }

const style: Html = embed "style.html"
const roll_call_chars = 100
const color_key_area = Area { left: 504.0, top: 644.0, width: 280.0, height: 12.0 }

// What's the same in every hour's map.
pub type Layout { frame: Frame, labels: List<Label>, timeline: Timeline }

pub fn Layout.of(trial: Trial) -> Layout uses nothing {
  frame = Frame.around(trial.network)
  Layout { frame, labels: arrange(trial.network, frame), timeline: Timeline.of(trial) }
}

pub fn draw(trial: Trial, layout: Layout, hour: Size) -> Text uses nothing {
  total = trial.network.substations.size
  short = underheated_names(trial, hour)

  title = "Cold snap trial, {hour_label(hour)}"
  setting = trial.schedule.setting_at(hour * 60)
  summary = "Seed {trial.weather.seed} · plant set to {setting} °C · "
    + "{short.size} of {total.with_noun("substation", "substations")} underheated"
  svg: Html = """
    <svg xmlns="http://www.w3.org/2000/svg" width="808" height="860" viewBox="0 0 808 860">
    <title>{title}</title>
    {style}<rect width="100%" height="100%" fill="#fff"/>
    <text class="title" x="24" y="28">{title}</text>
    <text class="note" x="24" y="47">{summary}</text>
    <text class="roll" x="24" y="63">{roll_call(short)}</text>
    {field.draw(trial.weather, layout.frame, hour)}{field.draw_key(trial.weather.climate, color_key_area)}
    {markers.draw(trial, layout.frame, hour)}{labels.draw(trial, layout.labels, hour)}
    {legend.draw(layout.frame)}{layout.timeline.draw(trial, hour)}</svg>

    """
  svg.xml()
}

// The worst comes first.
fn underheated_names(trial: Trial, hour: Size) -> List<Text> {
  var short = List<(Degrees, Text)>()
  for index, substation in trial.network.substations {
    reading = trial.reading(index, hour)
    if reading.is_underheated() { short.push((reading.shortfall(), substation.name)) }
  }

  short.sorted_by(((shortfall, _)) => -shortfall).map(((_, name)) => name)
}

// As many names as fit on one line, since a crowded map has no room for every label.
fn roll_call(names: [Text]) -> Text {
  var line = ""
  for at, name in names {
    if at > 0 and line.char_count() + name.char_count() > roll_call_chars {
      return "{line} and {names.size - at} more"
    }

    line.add(if at == 0 { "Short of heat: {name}" } else { ", {name}" })
  }

  line
}
