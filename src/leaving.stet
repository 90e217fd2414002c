// Where someone stands on a trip, what leaving would cost them, and leaving.
import calls { Seen }
import time
import server/backend { Now, Tx, User }
import ./access
import ./books { Books }
import ./cost { Cents }
import ./settling { Position }
import ./sheet { Rise }
import ./state { State }
import ./trip { Trip, day_in }

// `share` is what they owe if they go, and `price` is what they'd owe if they left today.
pub data Quote { share: Cents, price: Cents, rises: List<Rise>, may_leave: Bool }

// `turn` is 1 for the next person to be released.
pub data Hold { owes: Cents, turn: Int }

pub type Standing = going(Quote) | waiting(Hold) | former | trip_over(owes: Cents)

pub fn standing_of(trip: Trip, person: Str, today: time.Date) -> Standing {
  claim (result is :going(_)) == (trip.sheet.is_going(person) and today <= trip.plan.ends)
  claim if result is :going(quote) {
    quote.share == trip.sheet.debt_of(person)
      and quote.price == trip.sheet.price_on(person, today)
      and quote.rises == trip.sheet.rises(person, today)
  }

  claim if result is :waiting(hold) {
    hold.owes == trip.sheet.debt_of(person) and trip.sheet.line().find(person) == hold.turn - 1
  }

  if not trip.sheet.has_place(person) { return :former }

  owes = trip.sheet.owed_by(person)
  if trip.is_over(today) { return :trip_over(owes) }
  if trip.sheet.line().find(person) is some(ahead) {
    return :waiting(Hold { owes, turn: ahead + 1 })
  }

  :going(Quote {
    share: owes,
    price: trip.sheet.price_of_leaving(person, today),
    rises: trip.sheet.rises(person, today),
    may_leave: access.may(trip, person, :leave),
  })
}

export query standing(user: User, now: Now, db: State, id: Text) -> Standing {
  trip = access.trip(db, user.id, id, :see)
  standing_of(trip, user.id, trip.day_at(now))
}

// Their balance and refunds if they left today, or none if they can't. This has them leave a copy
// of the trip, so it can't differ from what leaving does.
export query outlook(user: User, now: Now, db: State, id: Text) -> Position? {
  var trip = access.trip(db, user.id, id, :see)
  today = trip.day_at(now)
  if not access.may(trip, user.id, :leave) or trip.is_over(today) { return none }

  trip.sheet.leave(user.id, today)
  settling.position_of(Books(trip, access.payments(db, user.id, id)), user.id)
}

// The price is worked out again in this transaction, so neither midnight nor anyone else's change
// can come between the check and the departure.
export mutation leave(edit db: State, edit tx: Tx, id: Text, seen_price: Seen<Cents>) {
  claim if succeeds { db.is_fair_save(old db, id, tx) }

  // Rule 4: nobody leaves unless they then owe exactly the price that they confirmed.
  claim if succeeds {
    db.saved_trip(id) is some(saved)
      and not saved.sheet.is_going(tx.user_id)
      and saved.sheet.debt_of(tx.user_id) == seen_price.value
  }

  // And a traveler who confirms today's price isn't kept on the trip.
  claim if (old db).saved_trip(id) is some(was)
      and day_in(was.zone, tx.now) is some(day)
      and is_free_to_leave(was, tx.user_id, day) {
    succeeds == (seen_price.value == was.sheet.price_on(tx.user_id, day))
  }

  var trip = access.trip(db, tx.user_id, id, :leave)
  today = trip.day_at(tx.now)
  if trip.is_over(today) {
    fail calls.invalid("This trip is over, so it's too late to leave.")
  }

  // Letting them off a cost that an earlier leaver is held to would raise what that person owes.
  if trip.sheet.is_ahead_of(today) {
    fail calls.invalid(
      "The server's clock has been set back, so you can't leave yet. Try again later."
    )
  }

  price = trip.sheet.price_of_leaving(tx.user_id, today)
  seen_price.check_unchanged(
    price,
    message: "The price of leaving has changed, so you're still on the trip. Please confirm again.",
  )
  trip.sheet.leave(tx.user_id, today)
  db.save(edit tx, id, trip, :left(price))
}

// This doesn't ask access.stet, so that a mistake there would be noticed.
spec fn is_free_to_leave(trip: Trip, person: Str, today: time.Date) -> Bool {
  trip.people.has(person)
    and trip.sheet.is_going(person)
    and person != trip.organizer
    and today <= trip.plan.ends
    and not trip.sheet.is_ahead_of(today)
}
