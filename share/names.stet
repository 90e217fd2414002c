// How a name that someone has typed is drawn.

// The name without the characters that control the direction of text. A blank Braille cell becomes
// a space, and so do the control characters that end a paragraph, and with it a direction.
pub fn plain(name: Str) -> Text {
  var kept = ""
  for character in name.chars {
    match character {
      '\u{61c}' | '\u{200e}' | '\u{200f}' | '\u{202a}'..='\u{202e}' | '\u{2066}'..='\u{2069}' => {}
      '\u{2800}' | '\u{1c}'..='\u{1e}' => kept.push(' ')
      else => kept.push_char(character)
    }
  }

  kept
}
