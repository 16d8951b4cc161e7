// One hour's SVG file.
import markup
import /src/trial { Trial, hour_label }
import ./field
import ./frame { Area, Frame }
import ./labels { Label, arrange }
import ./legend
import ./markers
import ./timeline { Timeline }

const style: Html = embed "style.html"
const color_key_area = Area { left: 504.0, top: 644.0, width: 280.0, height: 12.0 }

// What's the same in every hour's map.
pub type Layout { frame: Frame, labels: List<Label>, timeline: Timeline }

pub fn Layout.of(trial: Trial) -> Layout uses nothing {
  frame = Frame.around(trial.network)
  Layout { frame, labels: arrange(trial.network, frame), timeline: Timeline.of(trial) }
}

pub fn draw(trial: Trial, layout: Layout, hour: Size) -> Text uses nothing {
  total = trial.network.substations.size
  var short = 0
  for index in 0..total {
    if trial.reading(index, hour).is_underheated() { short += 1 }
  }

  title = "Cold snap trial, {hour_label(hour)}"
  setting = trial.schedule.setting_at(hour * 60)
  summary = "Seed {trial.weather.seed} · plant set to {setting} °C · "
    + "{short} of {total.with_noun("substation", "substations")} underheated"
  svg: Html = """
    <svg xmlns="http://www.w3.org/2000/svg" width="808" height="860" viewBox="0 0 808 860">
    <title>{title}</title>
    {style}<rect width="100%" height="100%" fill="#fff"/>
    <text class="title" x="24" y="36">{title}</text>
    <text class="note" x="24" y="57">{summary}</text>
    {field.draw(trial.weather, layout.frame, hour)}{field.draw_key(trial.weather.climate, color_key_area)}
    {markers.draw(trial, layout.frame, hour)}{labels.draw(trial, layout.labels, hour)}
    {legend.draw(layout.frame)}{layout.timeline.draw(trial, hour)}</svg>

    """
  svg.xml()
}
