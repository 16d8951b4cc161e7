// A plant that hedges by running hotter than it otherwise would.
import ./network { Plant }
import ./schedule { Schedule }
import ./units { Celsius, Degrees }

pub type Margin = Degrees where 0 <= it <= 20

// Makes each setting that the plant chose hotter by the margin, as far as its ceiling and its ramp
// limit allow. The water that a start leaves in the pipes wasn't chosen.
pub fn add_margin(plain: Schedule, plant: Plant, start: Celsius?, margin: Margin) -> Schedule {
  var settings = plain.settings, previous = start
  first_choice = if start is none { 0 } else { plain.lead_hours }
  for at in first_choice..settings.size {
    var setting: Celsius = min(plain.settings[at] + margin, plant.ceiling_c)
    if previous is some(from) { setting = min(setting, from + plant.ramp_c_per_hour) }
    settings[at] = setting
    previous = setting
  }

  Schedule { lead_hours: plain.lead_hours, settings }
}
