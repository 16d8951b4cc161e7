// How wide a viewer draws text, for the tests of labels and headings.

// In thousandths of the font's size, as Chromium measured Liberation Sans, which has Arial's
// widths. Each is the wider of bold and regular. Chinese characters are square in any font.
const widths: List<(Int, Text)> = [
  (278, " ,./Iijl"),
  (333, "()-:ft"),
  (389, "r"),
  (500, "zк"),
  (556, "#0123456789J_aceksvxyäåéаес"),
  (611, "FLTZbdghnopquöøßТор"),
  (667, "EPSVXYЕРХ"),
  (722, "ABCDHKNRUÄÅАВНСЯ"),
  (740, "Цм"),
  (778, "GOQwÖØО"),
  (833, "MМш"),
  (854, "Фыю"),
  (889, "%mæ"),
  (944, "Wœ"),
  (1000, "ÆŒ北京站"),
  (1015, "@"),
  (1031, "Ю"),
]

pub fn measured_chars() -> List<Char> { widths.flat_map(((_, chars)) => chars.char_list()) }

// In pixels, at the maps' size of 12.
pub fn drawn_width(text: Str) -> F64 {
  thousandths = text.char_list().sum(c => {
    (widths.first_where(((_, chars)) => chars.contains("{c}")) else panic("it was measured")).0
  })

  12.0 * F64(thousandths) / 1000.0
}
