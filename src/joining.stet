// Joining a trip by its invitation link.
import calls { Seen }
import time
import server/backend { Now, Tx, User }
import ./access
import ./cost { Cents }
import ./costs { ListedCost }
import ./request { Status }
import ./roster { Roster }
import ./state { State }
import ./trip { Trip, day_in }
import ./trips { Heading }

const max_places = 50

// What someone agrees to by joining. They'd owe `locked` even if they left at once. `releases` is
// the name of the person whom they'd take over from.
pub data Terms { total: Cents, locked: Cents, releases: Text?, is_own_place: Bool }

// The costs are as they'd be once this person had joined.
pub data Offer { terms: Terms, costs: List<ListedCost> }

pub type Entry = open(Offer) | already_going | closed(reason: Text)

// `request` is none if they haven't asked for a place.
pub data Invitation {
  trip: Heading,
  going_count: Int,
  entry: Entry,
  needs_approval: Bool,
  request: Status?,
}

export query link_code(user: User, db: State, id: Text) -> Text {
  access.trip(db, user.id, id, :see).link_code
}

export query invitation(user: User, now: Now, db: State, id: Text, code: Text) -> Invitation {
  trip = access.linked_trip(db, id, code)
  today = trip.day_at(now)
  Invitation {
    trip: Heading(db, id, trip, today),
    going_count: trip.sheet.going().size,
    entry: entry_for(db, trip, user.id, today),
    needs_approval: access.needs_approval(db, id, trip, user.id),
    request: db.status_of(id, user.id),
  }
}

export mutation join(edit db: State, edit tx: Tx, id: Text, code: Text, seen: Seen<Terms>) {
  claim if succeeds { db.is_fair_save(old db, id, tx) }

  // Rule 4: nobody joins unless they then have exactly the terms that they confirmed.
  claim if succeeds {
    db.saved_trip(id) is some(saved)
      and day_in(saved.zone, tx.now) is some(day)
      and saved.sheet.is_going(tx.user_id)
      and saved.sheet.debt_of(tx.user_id) == seen.value.total
      and saved.sheet.price_on(tx.user_id, day) == seen.value.locked
  }

  // They get the place that they were offered: their own, the first in line's, or a new one.
  claim if succeeds and (old db).saved_trip(id) is some(was) {
    seen.value.is_own_place == was.sheet.has_place(tx.user_id) and match was.sheet.line().first() {
      some(first) if not seen.value.is_own_place =>
        seen.value.releases == Roster(old db, was.people).name_of(first)
      else => seen.value.releases is none
    }
  }

  var trip = access.linked_trip(db, id, code)
  (person, today) = (copy tx.user_id, trip.day_at(tx.now))
  if trip.sheet.is_going(person) { fail calls.invalid("You're already on this trip.") }
  if why_closed(trip, today) is some(reason) { fail calls.invalid(reason) }

  needs_approval = access.needs_approval(db, id, trip, person)
  terms = take_place(db, edit trip, person, today)
  seen.check_unchanged(terms, message: "This offer has changed. Check it again, and then join.")
  if needs_approval {
    fail calls.forbidden("You need the organizer's approval to take someone's place.")
  }

  db.requests.remove((id, person))
  if not trip.people.has(person) { trip.people.push(person) }
  db.save(edit tx, id, trip, if terms.is_own_place { :came_back } else { :joined(terms.releases) })
}

// This has them join a copy of the trip, so the offer can't differ from what joining does.
fn entry_for(db: State, take trip: Trip, person: Str, today: time.Date) -> Entry {
  if trip.sheet.is_going(person) { return :already_going }
  if why_closed(trip, today) is some(reason) { return :closed(reason) }

  terms = take_place(db, edit trip, person, today)
  :open(Offer { terms, costs: costs.listed_for(trip.sheet, person, today) })
}

fn take_place(db: State, edit trip: Trip, person: Str, today: time.Date) -> Terms {
  is_own_place = trip.sheet.has_place(person)
  released = trip.sheet.join(person)
  Terms {
    total: trip.sheet.owed_by(person),
    locked: trip.sheet.price_of_leaving(person, today),
    releases: released.map(leaver => Roster(db, trip.people).name_of(leaver)),
    is_own_place,
  }
}

pub fn why_closed(trip: Trip, today: time.Date) -> Text? {
  if trip.is_over(today) { return "This trip is over, so nobody can join it now." }
  if trip.sheet.going().size >= max_places { return "This trip is full, with {max_places} people." }
  none
}
