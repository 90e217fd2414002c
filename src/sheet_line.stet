// The line of people who are waiting to be replaced.
part of sheet

pub fn Sheet.departure_of(self, person: Str) -> Departure? { @place_of(person)?.departure }

// The people who have left and haven't been replaced, earliest first.
pub fn Sheet.line(self) -> List<Text> {
  claim @has_line(result)

  waiting = @places.filter(place => place.is_waiting())
  waiting.sorted_by(place => place.turn()).map(place => place.person)
}

// This is none for anyone who isn't waiting.
pub spec fn Sheet.turn_of(self, person: Str) -> Int? { @place_of(person)?.departure?.turn }

pub spec fn Sheet.is_first_in_line(self, person: Str) -> Bool {
  @turn_of(person) is some(first) and every other: Text {
    if @turn_of(other) is some(turn) { first <= turn }
  }
}

// Whether `people` are just those who are waiting, in the order of their turns.
pub spec fn Sheet.has_line(self, people: [Text]) -> Bool {
  is_everyone = every person: Text { people.has(person) == (@turn_of(person) is not none) }
  is_everyone and every j in 0..people.size {
    every i in 0..j { (@turn_of(people[i]) else 0) < (@turn_of(people[j]) else 0) }
  }
}

pub proof fn only_one_line(sheet: Sheet, one: [Text], other: [Text]) {
  require sheet.has_line(one) and sheet.has_line(other)
  claim identical(one, other)

  same_members_sorted(one, other, (a, b) => (sheet.turn_of(a) else 0) < (sheet.turn_of(b) else 0))
}
