expect isolated("Ann") == "Ann"
expect isolated("דנה (2)") == "\u{2068}דנה (2)\u{2069}"

// An older line of history has a name as it was typed.
expect isolated("\u{202e}ob") == "ob"
expect isolated("Cy\u{2800}") == "Cy"

// Persian and emoji need their joiners, which control no direction.
expect plain("a\u{200c}b\u{200d}c") == "a\u{200c}b\u{200d}c"

test "nothing in a name ends its isolate early, or keeps it open" {
  escape = each('\u{2066}', '\u{2067}', '\u{2068}', '\u{2069}')
  expect isolated("ד{escape}נ") == "\u{2068}דנ\u{2069}"
}

test "nothing in a name ends the paragraph, and its isolate with it" {
  separator = each('\n', '\r', '\u{1c}', '\u{1d}', '\u{1e}', '\u{85}', '\u{2029}')
  expect isolated("ד{separator}נ") == "\u{2068}ד נ\u{2069}"
}
