// What it costs to leave, and when that goes up.
part of sheet

// Leaving costs `price` once the day `after` has ended.
pub data Rise { after: time.Date, price: Cents }

// The price of leaving, for claims: someone's share of each cost whose last day has ended.
pub spec fn Sheet.price_on(self, person: Str, day: time.Date) -> Int {
  @costs.sum(cost => if day > cost.booking.last_day { @share(person, cost) } else { 0 })
}

pub fn Sheet.price_of_leaving(self, person: Str, day: time.Date) -> Cents {
  claim result == @price_on(person, day)

  @costs.sum(cost => if cost.is_locked(day) { @share(person, cost) } else { 0 })
}

// This supposes that the people and the costs stay as they are.
pub fn Sheet.next_rise(self, person: Str, today: time.Date) -> Rise? {
  // The price holds for as long as we say that it does, and then it really is higher.
  claim every day: time.Date {
    if today <= day and (result is not some(rise) or day <= rise.after) {
      @price_on(person, day) == @price_on(person, today)
    }
  }

  claim if result is some(rise) {
    today <= rise.after and rise.price > @price_on(person, today)
  }

  claim every day: time.Date {
    if result is some(rise) and rise.after < day { @price_on(person, day) >= rise.price }
  }

  // On the very next day, it's exactly the figure given.
  claim every day: time.Date {
    if result is some(rise) and is_day_after(rise.after, day) {
      @price_on(person, day) == rise.price
    }
  }

  ahead = @costs.filter(cost => not cost.is_locked(today) and @share(person, cost) > 0)
  after = (try ahead.min_by(cost => cost.booking.last_day)).booking.last_day
  price = @costs.sum(cost => if cost.booking.last_day <= after { @share(person, cost) } else { 0 })
  Rise { after, price }
}

// Every rise that's still to come, soonest first.
pub fn Sheet.rises(self, person: Str, today: time.Date) -> List<Rise> {
  // The price holds until the first rise, or for good if there's none.
  claim every day: time.Date {
    if today <= day and (result.is_empty() or day <= result[0].after) {
      @price_on(person, day) == @price_on(person, today)
    }
  }

  // From each rise until the next, it's exactly the figure given.
  claim every i, rise in result {
    every day: time.Date {
      if rise.after < day and (i + 1 == result.size or day <= result[i + 1].after) {
        @price_on(person, day) == rise.price
      }
    }
  }

  // Each of them is still to come, and really is a rise.
  claim every rise in result {
    today <= rise.after and @price_on(person, rise.after) < rise.price
  }

  claim every i in 1..result.size { result[i - 1].after < result[i].after }

  var rises = List<Rise>(), from = today
  while @next_rise(person, from) is some(rise) {
    invariant if rises.last() is some(last) {
      today < from and is_day_after(last.after, from) and @price_on(person, from) == last.price
    } else {
      from == today
    }

    invariant every day: time.Date {
      if today <= day and not rises.is_empty() and day <= rises[0].after {
        @price_on(person, day) == @price_on(person, today)
      }
    }

    invariant every i in 1..rises.size {
      rises[i - 1].after < rises[i].after and every day: time.Date {
        if rises[i - 1].after < day and day <= rises[i].after {
          @price_on(person, day) == rises[i - 1].price
        }
      }
    }

    invariant every found in rises {
      today <= found.after and @price_on(person, found.after) < found.price
    }

    from = day_after(rise.after)
    rises.push(rise)
  }

  rises
}

spec fn is_day_after(day: time.Date, next: time.Date) -> Bool {
  every other: time.Date { (day < other) == (next <= other) }
}

fn day_after(day: time.Date) -> time.Date {
  claim is_day_after(day, result)

  day.plus_days(1) else panic("a last day is before the year 3000")
}
