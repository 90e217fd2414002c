// What it costs to leave, when that goes up, and leaving itself.
part of sheet

// Leaving costs `price` once the day `after` has ended.
pub data Rise { after: time.Date, price: Cents }

pub fn Sheet.price_of_leaving(self, person: Str, day: time.Date) -> Cents {
  @costs.sum(cost => if cost.is_locked(day) { @share(person, cost) } else { 0 })
}

// This supposes that the people and the costs stay as they are.
pub fn Sheet.next_rise(self, person: Str, today: time.Date) -> Rise? {
  // The price holds for as long as we say that it does, and then it really is higher.
  claim every day: time.Date {
    if today <= day and (result is not some(rise) or day <= rise.after) {
      @price_of_leaving(person, day) == @price_of_leaving(person, today)
    }
  }

  claim if result is some(rise) {
    today <= rise.after and rise.price > @price_of_leaving(person, today)
  }

  claim every day: time.Date {
    if result is some(rise) and rise.after < day { @price_of_leaving(person, day) >= rise.price }
  }

  ahead = @costs.filter(cost => not cost.is_locked(today) and @share(person, cost) > 0)
  after = (try ahead.min_by(cost => cost.booking.last_day)).booking.last_day
  price = @costs.sum(cost => if cost.booking.last_day <= after { @share(person, cost) } else { 0 })
  Rise { after, price }
}

// Every rise that's still to come, soonest first.
pub fn Sheet.rises(self, person: Str, today: time.Date) -> List<Rise> {
  var rises = List<Rise>(), from = today
  while @next_rise(person, from) is some(rise) {
    from = rise.after.plus_days(1) else panic("a last day is before the year 3000")
    rises.push(rise)
  }

  rises
}

pub fn Sheet.leave(edit self, person: Str, today: time.Date) {
  require @is_going(person)

  // They owe exactly what they were quoted.
  claim not @is_going(person)
  claim @owed_by(person) == (old self).price_of_leaving(person, today)

  // Nobody's share of a cost that's locked in moves at all.
  claim identical(@costs, old @costs)
  claim every cost in @costs {
    if cost.is_locked(today) { has_same_shares(old self, self, cost) }
  }

  // They go to the end of the line.
  claim every place in @places {
    if place.departure is some(other) and @departure_of(person) is some(own) {
      place.person == person or other.turn < own.turn
    }
  }

  claim if @has_place(person) { @line().last() == person }

  // Everyone else stays going, or keeps their turn and the costs that they're held to.
  claim every other: Text {
    other == person or identical(@place_of(other), (old self).place_of(other))
  }

  at = @position(person) else panic("they're going")
  cost_ids = @costs.filter(cost => cost.is_locked(today)).map(cost => cost.id)
  if cost_ids.is_empty() {
    // There's nothing for a newcomer to take over, so they don't wait for one.
    _ = @places.remove(at)
  } else {
    @places[at].departure = Departure { day: today, turn: @next_turn(), cost_ids }
    prove every cost in @costs { @places[at].pays(cost) == cost.is_locked(today) }
    prove every cost in @costs {
      if cost.is_locked(today) { has_same_shares(old self, self, cost) }
    } by {
      if cost.is_locked(today) { same_payers_same_shares(old self, self, cost) }
    }
  }
}

fn Sheet.next_turn(self) -> Int {
  claim every place in @places {
    if place.departure is some(earlier) { earlier.turn < result }
  }

  (@places.map(place => place.turn()).max() else 0) + 1
}
