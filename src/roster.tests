import ./model { Spelling, shown_names }

// What people with these names are shown as, if they join in this order.
fn shown(typed: List<Text>) -> List<Text> {
  var db = State {}
  people = List.filled_by(typed.size, i => Text("user {i}"))
  for i, person in people { db.names.insert(person, typed[i]) }
  roster = Roster(db, people)
  people.map(person => roster.name_of(person))
}

test "the roster agrees with the model" (spellings: List<Spelling>) {
  typed = spellings.map(spelling => Text(spelling.text))
  expect shown(typed) == shown_names(typed)
}

test "a number that's part of someone's own name is passed over" {
  expect shown(["Cy (3)", "Cy", "Cy", " Cy "]) == ["Cy (3)", "Cy", "Cy (2)", "Cy (4)"]
}

test "case and spaces are ignored in any alphabet, but accents aren't" {
  expect shown(["Zoë", "ZOË", "\u{a0}Zoe\u{308}", "Zoe"])
    == ["Zoë", "ZOË (2)", "Zoe\u{308} (3)", "Zoe"]
}

test "nobody passes for another by adding what a browser wouldn't draw" {
  disguise = each("Cy  Lee", "Cy\nLee", "Cy\u{a0}Lee", "C\u{200b}y Lee", "Cy Lee \u{2060}")
  expect shown(["Cy Lee", disguise])[1] == "{disguise} (2)"
}

test "no character that Unicode says controls direction is shown, or tells two names apart" {
  ranges = unicode.property_ranges("Bidi_Control") else panic("it's a property")
  for range in ranges.chunks(2) {
    for code in range[0]..=range[1] {
      expect shown(["{Char(code)}Cy", "C{Char(code)}y{Char(code)}"]) == ["Cy", "Cy (2)"]
    }
  }
}

test "thousands of namesakes don't slow a trip down" {
  expect shown(List.filled(5000, Text("Cy"))).last() == "Cy (5000)"
}
