// What makes a change to a sheet fair, by the rules in NOTES.md. Each method that edits a sheet
// claims `is_fair`. None of this runs.
part of sheet

// `actor` changed the sheet from `before` to `after`.
pub spec fn is_fair(before: Sheet, after: Sheet, actor: Str, today: time.Date) -> Bool {
  opaque

  keeps_locks(before, after, today)
    and moves_only(before, after, actor)
    and keeps_turns(before, after, actor)
    and raises_no_debt(before, after)
    and (not departs(before, after, actor) or is_fair_departure(before, after, actor, today))
}

spec fn departs(before: Sheet, after: Sheet, actor: Str) -> Bool {
  before.is_going(actor) and not after.is_going(actor)
}

// Rules 1 and 2: nobody's share of a locked cost moves, and the leaver is let off the rest.
spec fn is_fair_departure(before: Sheet, after: Sheet, actor: Str, today: time.Date) -> Bool {
  identical(after.costs, before.costs) and every cost in before.costs {
    if cost.is_locked(today) {
      has_same_shares(before, after, cost)
    } else {
      after.share(actor, cost) == 0
    }
  }
}

// Rule 3: whoever stays in line keeps their turn, and only a leaver joins it, at the end.
pub spec fn keeps_turns(before: Sheet, after: Sheet, actor: Str) -> Bool {
  opaque

  others_keep_theirs = every person: Text {
    if stays_in_line(before, after, actor, person) {
      after.turn_of(person) == before.turn_of(person)
    } else {
      after.turn_of(person) is none or (person == actor and departs(before, after, actor))
    }
  }

  others_keep_theirs and every person: Text {
    if departs(before, after, actor)
        and after.turn_of(actor) is some(last)
        and after.turn_of(person) is some(turn) {
      person == actor or turn < last
    }
  }
}

// The ways out are to be first when a newcomer joins, to come back, or to lose one's last cost.
pub spec fn stays_in_line(before: Sheet, after: Sheet, actor: Str, person: Str) -> Bool {
  is_newcomer = after.has_place(actor) and not before.has_place(actor)
  before.turn_of(person) is not none
    and not (is_newcomer and before.is_first_in_line(person))
    and not after.is_going(person)
    and before.pays_any(person, after.costs)
}

spec fn Sheet.pays_any(self, person: Str, costs: [Cost]) -> Bool {
  @place_of(person) is some(place) and any cost in costs { place.pays(cost) }
}

// Rule 5.
spec fn raises_no_debt(before: Sheet, after: Sheet) -> Bool {
  every person: Text {
    before.is_going(person)
      or after.is_going(person)
      or after.debt_of(person) <= before.debt_of(person)
  }
}

// Rule 7. A cost that someone is held to counts as locked, whatever the clock says.
spec fn keeps_locks(before: Sheet, after: Sheet, today: time.Date) -> Bool {
  every was in before.costs {
    every cost in after.costs {
      if cost.id == was.id and (was.is_locked(today) or before.holds_anyone_to(was)) {
        is_same_or_cheaper(was.booking, cost.booking)
      }
    }
  }
}

spec fn is_same_or_cheaper(was: Booking, now: Booking) -> Bool {
  now.amount <= was.amount and now.pricing == was.pricing and now.last_day == was.last_day
}

// Rule 8.
spec fn moves_only(before: Sheet, after: Sheet, actor: Str) -> Bool {
  every person: Text {
    person == actor or after.is_going(person) == before.is_going(person)
  }
}

pub proof fn only_the_actor_gains_a_place(
  before: Sheet,
  after: Sheet,
  actor: Str,
  today: time.Date,
) {
  claim every person: Text {
    if is_fair(before, after, actor, today) and after.has_place(person) {
      before.has_place(person) or (person == actor and after.is_going(actor))
    }
  }
}
