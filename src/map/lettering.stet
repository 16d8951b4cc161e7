// How much room text takes. An SVG can't measure its text, so this is a generous estimate for the
// font that style.html asks for, in bold or not.
import unicode

const font_size = 12.0
const narrow = " ,./:'()-Ifijlrt"
const wide = "%&@MWmwÆŒæœЖМФШЩЪЫЮжмфшщъыю"

// As a share of the font's size.
fn char_width(c: Char) -> F64 {
  if wide.chars.any(other => other == c) or unicode.char_width(c) == 2 { return 1.04 }
  if narrow.chars.any(other => other == c) { return 0.39 }
  if unicode.is_upper(c) { 0.78 } else { 0.62 }
}

// In pixels.
pub fn width_of(text: Str) -> F64 { font_size * text.char_list().sum(c => char_width(c)) }
