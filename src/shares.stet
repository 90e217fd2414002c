// Who is on a trip's sheet, what each of them owes, and what they've paid.
import calls { Edit }
import fields
import time
import server/backend { Now, Tx, User }
import ./access
import ./cost { Cents }
import ./roster { Roster }
import ./state { State }
import ./trip { Paid, Role }

// `balance` is what they have left to pay. It's negative if they should get money back.
pub data Payer {
  key id: Text,
  name: Text,
  is_me: Bool,
  role: Role,
  left_on: time.Date?,
  owes: Cents,
  paid: Paid,
  balance: Cents,
}

pub Payer is fields.Fields

pub data Share { person: Text, amount: Cents, is_held: Bool }

// `shares` has just the people who pay for this cost.
pub data CostShares { key id: Text, title: Text, is_locked: Bool, shares: List<Share> }
pub CostShares is fields.Fields

// Those who are going come first, then the line in its order, and then anyone else who has paid.
export query payers(user: User, db: State, id: Text) -> List<Payer> {
  trip = access.trip(db, user.id, id, :see)
  roster = Roster(db, trip.people)
  due_a_refund = trip.paid.keys().filter(person => not trip.sheet.has_place(person))
  (trip.sheet.going() + trip.sheet.line() + due_a_refund).map(person => {
    (owes, paid) = (trip.sheet.owed_by(person), trip.paid_by(person))
    Payer {
      id: person,
      name: roster.name_of(person),
      is_me: person == user.id,
      role: trip.role_of(person),
      left_on: trip.sheet.departure_of(person)?.day,
      owes,
      paid,
      balance: owes - paid.units,
    }
  })
}

export query by_cost(user: User, now: Now, db: State, id: Text) -> List<CostShares> {
  trip = access.trip(db, user.id, id, :see)
  (sheet, today) = (trip.sheet, trip.day_at(now))
  sheet.costs_by_last_day().map(cost => {
    shares = sheet.places.filter(place => place.pays(cost)).map(place => Share {
      person: place.person,
      amount: sheet.share(place.person, cost),
      is_held: place.departure is not none,
    })

    CostShares { id: cost.id, title: cost.booking.title, is_locked: cost.is_locked(today), shares }
  })
}

// This sets a total, so it also records a refund or mends a mistake.
export mutation set_paid(
  edit db: State,
  edit tx: Tx,
  id: Text,
  person: Text,
  edited: Edit<Paid>,
) -> Paid {
  claim if succeeds { identical(db, old db) or db.is_fair_save(old db, id, tx) }

  // The total that it returns is the one saved, and nobody else's changes.
  claim if succeeds {
    db.saved_trip(id) is some(saved)
      and (old db).saved_trip(id) is some(was)
      and saved.paid_by(person) == result
      and every other: Text {
        other == person or saved.paid_by(other) == was.paid_by(other)
      }
  }

  var trip = access.trip(db, tx.user_id, id, :manage)
  if not trip.people.has(person) { fail calls.invalid("They were never on this trip.") }

  paid = edited.over(trip.paid_by(person))
  if paid == trip.paid_by(person) { return paid }
  if paid == 0 { _ = trip.paid.swap_remove(person) } else { trip.paid[person] = paid }
  db.save(edit tx, id, trip, :set_paid(Roster(db, trip.people).name_of(person), paid.units))
  paid
}
