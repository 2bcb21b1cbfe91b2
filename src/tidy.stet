// Takes out of what staff type or paste the differences that nobody can see.
import unicode

pub fn text(typed: Str) -> Text { unicode.trim(visible(typed)) }

fn visible(typed: Str) -> Text {
  var kept = ""
  for c in typed.chars {
    if not is_dropped(c) { kept.push_char(c) }
  }

  kept
}

fn is_dropped(c: Char) -> Bool {
  c is '\u{61c}' | '\u{200e}' | '\u{200f}' | '\u{202a}'..='\u{202e}' | '\u{2066}'..='\u{2069}'
}
