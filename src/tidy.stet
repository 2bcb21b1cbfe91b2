// Takes out of what staff type or paste the differences that nobody can see.
import unicode

// Invisible characters go first, since one may stand between two spaces or before an accent.
pub fn text(typed: Str) -> Text { normalized(visible(typed)) }

// A control character inside a name is kept, so that the name is refused. Otherwise a tab or a line
// break would pass as a space.
pub fn name(typed: Str) -> Text {
  shown = visible(typed)
  trimmed = unicode.trim(shown)
  if has_control(trimmed) { trimmed } else { normalized(trimmed) }
}

// Whether tidying would leave nothing.
pub fn is_blank(typed: Str) -> Bool { typed.chars.all(c => c.is_space() or is_dropped(c)) }

// Unicode's category Cc. Looking each character up would slow the reading of a large table.
pub fn has_control(typed: Str) -> Bool {
  typed.chars.any(c => c is '\u{0}'..='\u{1f}' | '\u{7f}'..='\u{9f}')
}

fn normalized(shown: Str) -> Text { unicode.nfc(unicode.words(shown).join(" ")) }

fn visible(typed: Str) -> Text {
  // Most cells have none, and a copy is faster.
  if not typed.chars.any(is_dropped) { return typed }

  var kept = ""
  for c in typed.chars {
    if not is_dropped(c) { kept.push_char(c) }
  }

  kept
}

// The joiners U+200C and U+200D stay, since some languages need them.
fn is_dropped(c: Char) -> Bool {
  match c {
    // A soft hyphen, and spaces with no width.
    '\u{ad}' | '\u{200b}' | '\u{2060}' | '\u{feff}' => true
    // Marks that steer the direction of text.
    '\u{61c}' | '\u{200e}' | '\u{200f}' | '\u{202a}'..='\u{202e}' | '\u{2066}'..='\u{2069}' => true
    else => false
  }
}
