// Joining, and whom it releases.
part of sheet

fn Sheet.first_open_place(self) -> Size? {
  claim match result {
    none => every place in @places { place.departure is none }
    some(at) => at < @places.size
      and @places[at].departure is some(first)
      and every place in @places {
        if place.departure is some(other) { first.turn <= other.turn }
      }
  }

  waiting = @places.filter(place => place.departure is not none)
  @position((try waiting.min_by(place => place.turn())).person)
}

// Returns the person whom this releases, if there is one.
pub fn Sheet.join(edit self, person: Str) -> Text? {
  require not @is_going(person)
  claim @is_going(person) and identical(@costs, old @costs)

  // A newcomer releases someone whenever anyone is waiting.
  spec is_anyone_waiting = any place in old @places { place.departure is not none }
  claim (result is not none) == (is_anyone_waiting and not (old self).has_place(person))

  // That's whoever left first, and they then owe nothing.
  claim if result is some(released) {
    (old self).departure_of(released) is some(first) and every place in old @places {
      if place.departure is some(other) { first.turn <= other.turn }
    }
  }

  claim if result is some(released) { not @has_place(released) and @debt_of(released) == 0 }

  // The newcomer takes over each of their shares, to the cent.
  claim every cost in @costs {
    if result is some(released) and (old self).share(released, cost) > 0 {
      @share(person, cost) == (old self).share(released, cost)
    }
  }

  // It's also whoever people were shown at the front of the line.
  claim if not (old self).has_place(person) { result == (old self).line().first() }

  // Everyone else stays as they were.
  claim every other: Text {
    other == person or result == other or identical(@place_of(other), (old self).place_of(other))
  }

  claim every i, place in old @places {
    place.person == person or result == place.person or identical(@places[i], place)
  }

  // And none of them pays more for anything.
  claim every cost in @costs { raises_no_other_share(old self, self, cost, person) }

  claim every today: time.Date { is_fair(old self, self, person, today) }

  var released: Text? = none
  if @position(person) is some(own) {
    @places[own].departure = none
  } else if @first_open_place() is some(open) {
    released = replace(edit @places[open], Place { person }).person
  } else {
    @places.push(Place { person })
  }

  prove every cost in @costs { raises_no_other_share(old self, self, cost, person) } by {
    arrival_raises_no_share(old self, self, cost, person)
  }

  prove keeps_turns(old self, self, person)
  prove raises_no_debt(old self, self)
  released
}
