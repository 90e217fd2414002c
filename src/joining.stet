// Joining a trip by its invitation link.
import calls { Seen }
import time
import server/backend { Now, Tx, User }
import ./access
import ./account
import ./cost { Cents }
import ./costs { ListedCost }
import ./state { State }
import ./trip { Trip, day_in }
import ./trips { Heading }

const max_places = 50

// What someone agrees to by joining. They'd owe `locked` even if they left at once.
pub data Terms { total: Cents, locked: Cents }

// The costs are as they'd be once this person had joined.
pub data Offer { terms: Terms, costs: List<ListedCost>, releases: Text?, is_own_place: Bool }

pub type Entry = open(Offer) | already_going | closed(reason: Text)

pub data Invitation { trip: Heading, going_count: Int, entry: Entry }

export query link_code(user: User, db: State, id: Text) -> Text {
  access.trip(db, user.id, id, :see).link_code
}

export query invitation(user: User, now: Now, db: State, id: Text, code: Text) -> Invitation {
  trip = access.linked_trip(db, id, code)
  today = trip.day_at(now)
  Invitation {
    trip: Heading(db, id, trip, today),
    going_count: trip.sheet.going().size,
    entry: entry_for(db, trip, user.id, today),
  }
}

export mutation join(edit db: State, edit tx: Tx, id: Text, code: Text, seen: Seen<Terms>) {
  claim if succeeds { db.is_fair_save(old db, id, tx) }

  // Nobody joins unless they then have exactly the terms that they confirmed.
  claim if succeeds {
    db.saved_trip(id) is some(saved)
      and day_in(saved.zone, tx.now) is some(day)
      and saved.sheet.is_going(tx.user_id)
      and saved.sheet.debt_of(tx.user_id) == seen.value.total
      and saved.sheet.price_on(tx.user_id, day) == seen.value.locked
  }

  var trip = access.linked_trip(db, id, code)
  (person, today) = (copy tx.user_id, trip.day_at(tx.now))
  if trip.sheet.is_going(person) { fail calls.invalid("You're already on this trip.") }
  if why_closed(trip, today) is some(reason) { fail calls.invalid(reason) }

  is_own_place = trip.sheet.has_place(person)
  released = trip.sheet.join(person).map(leaver => account.name_of(db, leaver))
  seen.check_unchanged(
    terms_of(trip, person, today),
    message: "Your share has changed. Check the new figures, and then join.",
  )
  if not trip.people.has(person) { trip.people.push(person) }
  db.save(edit tx, id, trip, if is_own_place { :came_back } else { :joined(released) })
}

// This has them join a copy of the trip, so the offer can't differ from what joining does.
fn entry_for(db: State, take trip: Trip, person: Str, today: time.Date) -> Entry {
  if trip.sheet.is_going(person) { return :already_going }
  if why_closed(trip, today) is some(reason) { return :closed(reason) }

  is_own_place = trip.sheet.has_place(person)
  released = trip.sheet.join(person)
  :open(Offer {
    terms: terms_of(trip, person, today),
    costs: costs.listed_for(trip.sheet, person, today),
    releases: released.map(id => account.name_of(db, id)),
    is_own_place,
  })
}

fn terms_of(trip: Trip, person: Str, today: time.Date) -> Terms {
  Terms { total: trip.sheet.owed_by(person), locked: trip.sheet.price_of_leaving(person, today) }
}

fn why_closed(trip: Trip, today: time.Date) -> Text? {
  if trip.is_over(today) { return "This trip is over, so nobody can join it now." }
  if trip.sheet.going().size >= max_places { return "This trip is full, with {max_places} people." }
  none
}
