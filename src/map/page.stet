// One hour's SVG file.
import markup
import /src/trial { Options, Trial, hour_label }
import /src/units { Degrees }
import ./field
import ./frame { Area, Frame, Positions, map_area }
import ./labels { Label, arrange }
import ./legend
import ./lettering
import ./markers
import ./timeline { Timeline }

const style: Html = embed "style.html"
const color_key_area = Area { left: 504.0, top: 644.0, width: 280.0, height: 12.0 }

// In Arial, this much of the heading's summary is about as wide as the map.
const most_summary_chars = 138

// What's the same in every hour's map.
pub type Layout { frame: Frame, positions: Positions, labels: List<Label>, timeline: Timeline }

pub fn Layout.of(trial: Trial) -> Layout uses nothing {
  frame = Frame.around(trial.network)
  positions = frame.positions_of(trial.network)
  Layout {
    frame,
    positions,
    labels: arrange(trial.network, positions),
    timeline: Timeline.of(trial),
  }
}

pub fn draw(trial: Trial, layout: Layout, hour: Size) -> Text uses nothing {
  total = trial.network.substations.size
  short = underheated_names(trial, hour)

  title = "Cold snap trial, {hour_label(hour)}"
  setting = trial.schedule.setting_at(hour * 60)
  summary = "Seed {trial.weather.seed}{options_note(trial.options)} · "
    + "plant set to {setting} °C · "
    + "{short.size.with_commas()} of {total.with_noun("substation", "substations")} underheated"

  // The markers come after all else on the map, so that nothing hides one.
  svg: Html = """
    <svg xmlns="http://www.w3.org/2000/svg" width="808" height="860" viewBox="0 0 808 860">
    <title>{title}</title>
    {style}<rect width="100%" height="100%" fill="#fff"/>
    <text class="title" x="24" y="28">{title}</text>
    {draw_summary(summary)}
    <text class="roll" x="24" y="63">{roll_call(short)}</text>
    {field.draw(trial.weather, layout.frame, hour)}{field.draw_key(trial.weather.climate, layout.frame, color_key_area)}
    {markers.draw_pipes(layout.positions)}{labels.draw(trial, layout.labels, hour)}
    {markers.draw(trial, layout.positions, hour)}
    {legend.draw(layout.frame)}{layout.timeline.draw(trial, hour)}</svg>

    """
  svg.xml()
}

fn options_note(options: Options) -> Text {
  var note = ""
  if options.forecast is some(hours) { note.add(" · forecast {hours} h") }
  if options.start is some(start) { note.add(" · start {start} °C") }
  if options.margin is some(margin) { note.add(" · margin {margin} °C") }
  note
}

// A long seed with all three options would run off the page, so that line is squeezed to fit.
fn draw_summary(summary: Str) -> Html {
  is_too_long = summary.char_count() > most_summary_chars
  length: F64? = if is_too_long { map_area.width } else { none }
  adjust: Str? = if is_too_long { "spacingAndGlyphs" } else { none }

  // An attribute that's none is left out.
  """
    <text class="note" x="24" y="47" textLength="{length}" lengthAdjust="{adjust}">{summary}</text>
    """
}

// The worst comes first.
fn underheated_names(trial: Trial, hour: Size) -> List<Text> {
  var short = List<(Degrees, Text)>()
  for index, substation in trial.network.substations {
    reading = trial.reading(index, hour)
    if reading.is_underheated() { short.push((reading.shortfall(), substation.name)) }
  }

  short.sorted_by(((shortfall, _)) => -shortfall).map(((_, name)) => name)
}

// As many names as fit on one line, since a crowded map has no room for every label.
fn roll_call(names: [Text]) -> Text {
  if names.is_empty() { return "" }

  var line = "", fitting = "Short of heat: {names.size.with_noun("substation", "substations")}"
  for at, name in names {
    line.add(if at == 0 { "Short of heat: {name}" } else { ", {name}" })
    left_out = names.size - at - 1
    longer = if left_out > 0 { "{line} and {left_out.with_commas()} more" } else { line }
    if lettering.width_of(longer) > map_area.width { break }
    fitting = longer
  }

  fitting
}
