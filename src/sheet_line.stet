// The line of people who are waiting to be replaced. What the page calls a line of history is an
// Event, and a line of the plan is a Repayment.
part of sheet

pub fn Sheet.departure_of(self, person: Str) -> Departure? { @place_of(person)?.departure }

// The people who have left and haven't been replaced, earliest first.
pub fn Sheet.line(self) -> List<Text> {
  claim @has_line(result)

  waiting = @places.filter(place => place.is_waiting())
  waiting.sorted_by(place => place.turn()).map(place => place.person)
}

// This is none for anyone who isn't waiting.
pub spec fn Sheet.turn_of(self, person: Str) -> Int? { @place_of(person)?.departure?.turn }

pub spec fn Sheet.is_first_in_line(self, person: Str) -> Bool {
  @turn_of(person) is some(first) and every other: Text {
    if @turn_of(other) is some(turn) { first <= turn }
  }
}

// Whether `people` are just those who are waiting, in the order of their turns.
pub spec fn Sheet.has_line(self, people: [Text]) -> Bool {
  is_everyone = every person: Text { people.has(person) == (@turn_of(person) is not none) }
  is_everyone and @are_in_turn(people)
}

spec fn Sheet.are_in_turn(self, people: [Text]) -> Bool {
  every j in 0..people.size {
    every i in 0..j { (@turn_of(people[i]) else 0) < (@turn_of(people[j]) else 0) }
  }
}

// After a fair change, the line has those who stay in it, in their old order, and then any leaver.
pub proof fn fair_line(
  before: Sheet,
  after: Sheet,
  actor: Str,
  today: time.Date,
  staying: [Text],
  line: [Text],
) {
  require identical(before, after) or is_fair(before, after, actor, today)
  require every person: Text {
    staying.has(person) == stays_in_line(before, after, actor, person)
  }

  require before.are_in_turn(staying) and after.has_line(line)

  spec is_added = departs(before, after, actor) and after.has_place(actor)
  claim line == if is_added { staying + [actor] } else { staying }

  no_change_keeps_turns(before, actor)
  prove keeps_turns(before, after, actor)
  prove every person in staying { after.turn_of(person) == before.turn_of(person) }
  prove after.are_in_turn(staying)
  if is_added {
    only_one_line(after, line, staying + [actor])
  } else {
    only_one_line(after, line, staying)
  }
}

proof fn no_change_keeps_turns(sheet: Sheet, actor: Str) {
  claim keeps_turns(sheet, sheet, actor)

  prove every person: Text {
    sheet.turn_of(person) is none or sheet.pays_any(person, sheet.costs)
  } by {
    if sheet.place_of(person)?.departure is some(departure) {
      prove any cost in sheet.costs { cost.id == departure.cost_ids[0] }
    }
  }
}

proof fn only_one_line(sheet: Sheet, one: [Text], other: [Text]) {
  require sheet.has_line(one) and sheet.has_line(other)
  claim identical(one, other)

  same_members_sorted(one, other, (a, b) => (sheet.turn_of(a) else 0) < (sheet.turn_of(b) else 0))
}
