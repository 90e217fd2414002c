// Planning a trip, and listing one's own.
import calls
import time
import tzdata
import server/backend { Now, Tx, User }
import ./access
import ./books { Books }
import ./leaving { Standing }
import ./roster { Roster }
import ./settling { Position }
import ./sheet { Sheet }
import ./state { State }
import ./trip { Currency, Plan, Trip }

pub data TripCard {
  key id: Text,
  plan: Plan,
  currency: Currency,
  today: time.Date,
  standing: Standing,
  position: Position,
  requests_to_answer: Int,
}

// The soonest trip comes first, and those that are over come last.
export query mine(user: User, now: Now, db: State) -> List<TripCard> {
  ids = db.trips.all_with_key(it => it.person, user.id).keys()
  cards = ids.map(id => card(user, now, db, id))
  cards.sorted_by(it => (it.plan.ends < it.today, it.plan.starts))
}

export query card(user: User, now: Now, db: State, id: Text) -> TripCard {
  trip = access.joined_trip(db, user.id, id)
  today = trip.day_at(now)
  TripCard {
    id,
    plan: trip.plan,
    currency: trip.currency,
    today,
    standing: leaving.standing_of(trip, user.id, today),
    position: settling.position_of(Books(trip, access.payments(db, user.id, id)), user.id),
    requests_to_answer: if access.may(trip, user.id, :manage) {
      count_unanswered(db, id)
    } else {
      0
    },
  }
}

fn count_unanswered(db: State, id: Str) -> Int {
  db.requests.all().under(id).values().count(request => request.status is :unanswered)
}

// What each of a trip's screens needs to know. `today` is the date in the trip's time zone.
pub data Heading {
  id: Text,
  plan: Plan,
  currency: Currency,
  zone: Text,
  today: time.Date,
  organizer_name: Text,
  may_manage: Bool = false,
}

pub fn Heading.new(db: State, id: Str, trip: Trip, today: time.Date) -> Heading {
  organizer_name = Roster(db, trip.people).name_of(trip.organizer)
  Heading { id, plan: trip.plan, currency: trip.currency, zone: trip.zone, today, organizer_name }
}

export query heading(user: User, now: Now, db: State, id: Text) -> Heading {
  trip = access.trip(db, user.id, id, :see)
  may_manage = access.may(trip, user.id, :manage)
  Heading { ..Heading(db, id, trip, trip.day_at(now)), may_manage }
}

export query time_zones(_user: User) -> List<Text> { tzdata.names() }

// Returns the new trip's id.
export mutation create(
  edit db: State,
  edit tx: Tx,
  plan: Plan,
  zone: Text,
  currency: Currency,
) -> Text {
  if tzdata.load(zone) is none { fail calls.invalid("Choose a time zone.", field: "zone") }

  (id, link_code) = (tx.new_id(), tx.new_id())
  organizer = copy tx.user_id
  sheet = Sheet(organizer)
  db.add(edit tx, id, Trip {
    plan,
    zone,
    currency,
    organizer,
    link_code,
    people: [organizer],
    sheet,
  })

  id
}
