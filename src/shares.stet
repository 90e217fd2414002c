// Who is on a trip's sheet, what each of them owes, and what they've paid.
import fields
import time
import server/backend { Now, Tx, User }
import ./access
import ./books { Books }
import ./cost { Cents }
import ./roster { Roster }
import ./state { State }
import ./trip { Role }

// `balance` is what they have left to pay. It's negative if they should get money back. `paid`
// includes `old_total`, and leaves out the `refunds` that they have to collect from suppliers.
pub data Payer {
  key id: Text,
  name: Text,
  is_me: Bool,
  role: Role,
  left_on: time.Date?,
  owes: Cents,
  paid: Cents,
  balance: Cents,
  refunds: Cents,
  old_total: Cents,
}

pub Payer is fields.Fields

pub data Share { person: Text, amount: Cents, is_held: Bool }

// `shares` has just the people who pay for this cost.
pub data CostShares { key id: Text, title: Text, is_locked: Bool, shares: List<Share> }
pub CostShares is fields.Fields

// Those who are going come first, then the line in order, and then anyone else who isn't settled.
export query payers(user: User, db: State, id: Text) -> List<Payer> {
  trip = access.trip(db, user.id, id, :see)
  roster = Roster(db, trip.people)
  books = Books(trip, access.payments(db, user.id, id))
  unsettled = trip.people.filter(person => {
    not trip.sheet.has_place(person)
      and (trip.old_totals.has(person) or not books.is_settled(person))
  })

  (trip.sheet.going() + trip.sheet.line() + unsettled).map(person => {
    (owes, paid) = (trip.sheet.owed_by(person), books.paid_by(person))
    Payer {
      id: person,
      name: roster.name_of(person),
      is_me: person == user.id,
      role: trip.role_of(person),
      left_on: trip.sheet.departure_of(person)?.day,
      owes,
      paid,
      balance: owes - paid,
      refunds: books.refunds_to(person),
      old_total: trip.old_total_of(person).units,
    }
  })
}

export query by_cost(user: User, now: Now, db: State, id: Text) -> List<CostShares> {
  trip = access.trip(db, user.id, id, :see)
  (sheet, today) = (trip.sheet, trip.day_at(now))
  sheet.costs_by_last_day().map(cost => {
    shares = sheet.places.filter(place => place.pays(cost)).map(place => Share {
      person: place.person,
      amount: sheet.share(place.person, cost),
      is_held: place.departure is not none,
    })

    CostShares { id: cost.id, title: cost.booking.title, is_locked: cost.is_locked(today), shares }
  })
}

// An old total can't change in any other way, so the person says all that the organizer saw.
export mutation clear_total(edit db: State, edit tx: Tx, id: Text, person: Text) {
  claim if succeeds { identical(db, old db) or db.is_fair_save(old db, id, tx) }

  // Their total goes, and nobody else's changes.
  claim if succeeds {
    db.saved_trip(id) is some(saved)
      and (old db).saved_trip(id) is some(was)
      and saved.old_total_of(person) == 0
      and every other: Text {
        other == person or saved.old_total_of(other) == was.old_total_of(other)
      }
  }

  var trip = access.trip(db, tx.user_id, id, :manage)
  total = trip.old_totals.swap_remove(person) else return
  db.save(edit tx, id, trip, :cleared_total(Roster(db, trip.people).name_of(person), total.units))
}
