// Fits text into a width. An SVG can't measure its own text, so widths are generous guesses.
import unicode
import unicode/wrapping

// In pixels, for a sans-serif font of this size.
pub fn width(text: Str, font_size: Int) -> Int {
  var hundredths = 0
  for c in text.chars { hundredths += char_width(c) }
  (hundredths * font_size).ceil_div(100)
}

// In hundredths of the font's size.
fn char_width(c: Char) -> Int {
  match c {
    ' ' | 'f' | 'i' | 'j' | 'l' | 'r' | 't' | 'I' | '.' | ',' | ':' | '\'' | '(' | ')' => 35
    'm' | 'w' | 'M' | 'W' | '@' | '%' => 100
    'a'..='z' | '0'..='9' => 60
    else => if unicode.char_width(c) == 2 { 125 } else { 78 * unicode.char_width(c) }
  }
}

// Breaks at spaces, and inside any word that's too wide for a line. Nothing is cut off.
pub fn wrap(text: Str, font_size: Int, max_width: Int) -> List<Text> {
  var breakable = ""
  for word in text.words() {
    var used = 0
    for grapheme in unicode.graphemes(word) {
      if used > 0 and used + width(grapheme, 100) > max_width * 100 / font_size {
        breakable.push('\n')
        used = 0
      }

      breakable.add(grapheme)
      used += width(grapheme, 100)
    }

    breakable.push(' ')
  }

  wrapping.at_spaces(breakable, F64(max_width * 100 / font_size), word => F64(width(word, 100)))
}

test "text wraps at spaces, and inside a long word" {
  expect wrap("Wreck of the Marigold", 12, 100) == ["Wreck of the", "Marigold"]
  expect wrap("WWWWW", 10, 20) == ["WW", "WW", "W"]
  expect wrap("港の北の門", 12, 45) == ["港の北", "の門"]
}
