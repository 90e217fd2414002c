// Leaving, and what it does to everyone else.
part of sheet

pub fn Sheet.leave(edit self, person: Str, today: time.Date) {
  require @is_going(person)

  // They owe exactly what they were quoted.
  claim not @is_going(person)
  claim @debt_of(person) == (old self).price_on(person, today)

  // They wait for a newcomer only if there's something to take over.
  claim @has_place(person) == ((old self).price_on(person, today) > 0)

  // Nobody's share of a cost that's locked in moves at all.
  claim identical(@costs, old @costs)
  claim every cost in @costs {
    if cost.is_locked(today) { has_same_shares(old self, self, cost) }
  }

  // They go to the end of the line.
  claim every place in @places {
    if place.departure is some(other) and @departure_of(person) is some(own) {
      place.person == person or other.turn < own.turn
    }
  }

  claim if @has_place(person) { @line().last() == person }

  // Everyone else stays going, or keeps their turn and the costs that they're held to.
  claim every other: Text {
    other == person or identical(@place_of(other), (old self).place_of(other))
  }

  // If the clock has been set back, an earlier leaver could owe more, so `leaving.leave` refuses.
  claim (old self).is_ahead_of(today) or is_fair(old self, self, person, today)

  at = @position(person) else panic("they're going")
  if @price_of_leaving(person, today) == 0 {
    // There's nothing for a newcomer to take over, so they don't wait for one.
    _ = @places.remove(at)
    proof free_departure_is_fair(old self, self, at, today)
  } else {
    cost_ids = @costs.filter(cost => cost.is_locked(today)).map(cost => cost.id)
    @places[at].departure = Departure { day: today, turn: @next_turn(), cost_ids }
    prove every cost in @costs { @places[at].pays(cost) == cost.is_locked(today) }
    prove every cost in @costs {
      if cost.is_locked(today) { has_same_shares(old self, self, cost) }
    } by {
      if cost.is_locked(today) { same_payers_same_shares(old self, self, cost) }
    }
  }

  prove keeps_turns(old self, self, person)
  prove is_fair_departure(old self, self, person, today)
  prove if not (old self).is_ahead_of(today) { raises_no_debt(old self, self) } by {
    departure_raises_no_debt(old self, self, person, today)
  }
}

fn Sheet.next_turn(self) -> Int {
  claim every place in @places {
    if place.departure is some(earlier) { earlier.turn < result }
  }

  (@places.map(place => place.turn()).max() else 0) + 1
}
