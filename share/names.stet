// How a name that someone has typed is drawn.
import unicode

// The name without the characters that control the direction of text. A blank Braille cell becomes
// a space, and so do the control characters that end a paragraph, and with it a direction.
pub fn plain(name: Str) -> Text {
  var kept = ""
  for character in name.chars {
    match character {
      '\u{61c}' | '\u{200e}' | '\u{200f}' | '\u{202a}'..='\u{202e}' | '\u{2066}'..='\u{2069}' => {}
      '\u{2800}' | '\u{1c}'..='\u{1e}' => kept.push(' ')
      else => kept.push_char(character)
    }
  }

  kept
}

// Any name of a person, cost, trip or place is drawn through this. It then reads in its own
// direction, and can't reorder what's around it. This isn't a `<bdi>`, since a dialog's question, a
// title and a refusal are plain text, and a name's own controls could break out of one.
pub fn isolated(name: Str) -> Text {
  line = unicode.words(plain(name)).join(" ")
  if line.bytes.is_ascii() { line } else { "\u{2068}{line}\u{2069}" }
}
