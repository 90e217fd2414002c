// What counts in a name that someone has typed. It's saved as it was, and read in three ways:
// - `plain` drops what could garble the text around it. A person's name is made plain as it's read
//   from their account, so that's what replies have, and what a trip's roster numbers.
// - `key_of` drops more, for the roster to tell whether two people's names would look the same.
// - `isolated` is the last step before any name is drawn. It calls `plain` too, since the names of
//   costs, trips and places, and those in old lines of history, reach it as they were typed.
import unicode

// The name without the characters that control the direction of text. A blank Braille cell becomes
// a space, and so do the control characters that end a paragraph, and with it a direction.
pub fn plain(name: Str) -> Text {
  var kept = ""
  for character in name.chars {
    match character {
      '\u{61c}' | '\u{200e}' | '\u{200f}' | '\u{202a}'..='\u{202e}' | '\u{2066}'..='\u{2069}' => {}
      '\u{2800}' | '\u{1c}'..='\u{1e}' => kept.push(' ')
      else => kept.push_char(character)
    }
  }

  kept
}

// Rule 12: two plain names count as the same if they have the same key. It ignores case and outer
// spaces, and what a browser wouldn't draw: an invisible character, or a second space between
// words. `plain` has to keep invisible characters, since Persian and emoji need their joiners.
pub fn key_of(name: Str) -> Text {
  var visible = ""
  for character in name.chars {
    if not unicode.is_default_ignorable(character) { visible.push_char(character) }
  }

  unicode.name_key(unicode.words(visible).join(" "))
}

// Rule 24: any name of a person, cost, trip or place is drawn through this. It then reads in its
// own direction, and can't reorder what's around it. This isn't a `<bdi>`, since a dialog's
// question, a title and a refusal are plain text, and a name's own controls could break out of one.
pub fn isolated(name: Str) -> Text {
  text = unicode.words(plain(name)).join(" ")

  // ASCII has no right-to-left letters, so it can't reorder anything. Leaving it bare keeps
  // invisible marks out of most titles, labels and copied text.
  if text.bytes.is_ascii() { text } else { "\u{2068}{text}\u{2069}" }
}
