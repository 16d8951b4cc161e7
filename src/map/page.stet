// One hour's SVG file.
import markup
import /src/trial { Trial, hour_label }
import ./frame { Frame, map_area }
import ./markers

const style: Html = embed "style.html"

pub fn draw(trial: Trial, frame: Frame, hour: Size) -> Text {
  total = trial.network.substations.size
  var short = 0
  for index in 0..total {
    if trial.reading(index, hour).is_underheated() { short += 1 }
  }

  title = "Cold snap trial, {hour_label(hour)}"
  setting = trial.schedule.setting_at(hour * 60)
  summary = "Seed {trial.weather.seed} · plant set to {setting} °C · "
    + "{short} of {total.with_noun("substation", "substations")} underheated"
  svg: Html = """
    <svg xmlns="http://www.w3.org/2000/svg" width="808" height="656" viewBox="0 0 808 656">
    <title>{title}</title>
    {style}<rect width="100%" height="100%" fill="#fff"/>
    <text class="title" x="24" y="36">{title}</text>
    <text class="note" x="24" y="57">{summary}</text>
    <rect x="{map_area.left}" y="{map_area.top}" width="{map_area.width}" height="{map_area.height}" fill="#dde8f2"/>
    {markers.draw(trial, frame, hour)}</svg>

    """
  svg.xml()
}
