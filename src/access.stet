// Who may see and do what. Queries and mutations get their trips from these functions, and don't
// test the user themselves.
import calls
import sha256
import server/private_rows
import server/store
import ./books { Books }
import ./event { Event }
import ./payment { Payment }
import ./request { Status }
import ./state { State }
import ./trip { Role, Trip }

pub const not_yours = calls.not_found("That isn't one of your trips.")

pub const dead_link =
  calls.not_found("That invitation link doesn't work. Ask your friend for a new one.")

pub const has_left = "You've left this trip, and you owe none of its costs."

pub const not_your_payment =
  calls.forbidden("Only a payment's sender, its receiver or the organizer can do that.")

pub const never_joined = calls.invalid("They were never on this trip.")

pub type Action = see | manage | leave

// Says why someone may not do this. The first row that matches wins.
table refusal(role: Role, action: Action) -> Str? {
  :former    | _       => has_left
  _          | :see    => none
  :organizer | :manage => none
  _          | :manage => "Only the organizer can do that."
  :traveler  | :leave  => none
  :organizer | :leave  => "Make someone else the organizer before you leave."
  :waiting   | :leave  => "You've already left this trip."
}

pub fn may(trip: Trip, user_id: Str, action: Action) -> Bool {
  refusal(trip.role_of(user_id), action) is none
}

// Returns the trip if the user may do `action` to it.
pub fn trip(db: State, user_id: Str, id: Str, action: Action) -> Trip {
  claim if succeeds { identical(db.saved_trip(id), some(result)) }
  claim if succeeds { result.sheet.has_place(user_id) }
  claim if succeeds and action is :manage { result.organizer == user_id }

  found = joined_trip(db, user_id, id)
  if refusal(found.role_of(user_id), action) is some(reason) { fail calls.forbidden(reason) }
  found
}

// This lets in people who have left too, so it's only for their list of trips and their own money.
pub fn joined_trip(db: State, user_id: Str, id: Str) -> Trip {
  claim if succeeds { identical(db.saved_trip(id), some(result)) }
  claim if succeeds { result.people.has(user_id) }

  if open(db, id) is some(found) and found.people.has(user_id) { return found }
  fail not_yours
}

// This is for someone who has opened an invitation link.
pub fn linked_trip(db: State, id: Str, code: Str) -> Trip {
  claim if succeeds { identical(db.saved_trip(id), some(result)) }
  claim if succeeds { result.link_code == code }

  if open(db, id) is some(found) and sha256.constant_time_eq(found.link_code, code) { return found }
  fail dead_link
}

// Whether their joining would release someone, and the organizer hasn't approved that.
pub fn needs_approval(db: State, id: Str, trip: Trip, user_id: Str) -> Bool {
  not trip.sheet.has_place(user_id)
    and not trip.sheet.line().is_empty()
    and db.status_of(id, user_id) != :approved
}

// Each guest who has asked for a place, oldest first, with their email address.
pub fn requests(db: State, user_id: Str, id: Str) -> List<(Text, Text, Status)> {
  // Rule 14: only a trip's organizer is given an address, and only from a request for that trip.
  claim if succeeds {
    every (guest, address, _) in result {
      db.saved_trip(id)?.organizer == user_id and db.saved_address(id, guest) == address
    }
  }

  if not may(trip(db, user_id, id, :see), user_id, :manage) { return [] }
  reader = private_rows.read_as(id)
  oldest_first =
    db.requests.all().under(id).to_list().sorted_by(((_, request)) => request.order[..])
  oldest_first.filter_map(((key, request)) => {
    some((key.1, try request.address.read(reader), request.status))
  })
}

// Whether they may see a payment or a repayment between these two people.
pub fn may_see(trip: Trip, user_id: Str, sender: Str, receiver: Str) -> Bool {
  user_id == sender or user_id == receiver or may(trip, user_id, :see)
}

// Whether they may record or cancel a payment between these two people.
pub fn may_handle(trip: Trip, user_id: Str, sender: Str, receiver: Str) -> Bool {
  user_id == sender or user_id == receiver or user_id == trip.organizer
}

// Those whom the user may name in a new payment. For someone who has gone, that's just the people
// on their own page, so that trying an id can't tell them who else has joined. Only that needs
// the trip's books, which are slow to work out, so pass them just if you already have them.
pub fn known_people(
  db: State,
  id: Str,
  trip: Trip,
  user_id: Str,
  books: read Books?,
) -> List<Text> {
  if may(trip, user_id, :see) { return trip.people }
  match books {
    some(ready) => ready.named_to(user_id)
    none => Books(trip, payments(db, user_id, id)).named_to(user_id)
  }
}

pub fn may_confirm(trip: Trip, user_id: Str, payment: Payment) -> Bool {
  may_handle(trip, user_id, payment.sender, payment.receiver) and user_id != payment.sender
}

// All of a trip's payments, oldest first. Even someone who has left needs them all for their
// repayments to be worked out, so ask `may_see` before you show one.
pub fn payments(db: State, user_id: Str, id: Str) -> List<Payment> {
  claim if succeeds { db.saved_trip(id)?.people.has(user_id) == true }

  _ = joined_trip(db, user_id, id)
  db.payments_of(id, private_rows.read_as(id))
}

// Returns a payment that the user may see, with its trip.
pub fn payment(db: State, user_id: Str, id: Str, payment_id: Str) -> (Trip, Payment) {
  claim if succeeds {
    identical(db.saved_trip(id), some(result.0)) and result.0.people.has(user_id)
  }

  claim if succeeds {
    identical(db.saved_payment(id, payment_id), some(result.1)) and result.1.id == payment_id
  }

  joined = joined_trip(db, user_id, id)
  if db.payments.get((id, payment_id)) is some(stored)
      and stored.read(private_rows.read_as(id)) is some(found)
      and found.id == payment_id
      and may_see(joined, user_id, found.sender, found.receiver) {
    return (joined, found)
  }

  fail calls.not_found("There's no such payment.")
}

// A page of a trip's history, newest first. Each event comes with its id.
pub fn events(
  db: State,
  user_id: Str,
  id: Str,
  cursor: Str,
  size: Size,
) -> store.Page<(Text, Event)> {
  claim if succeeds { trip(user_id: user_id, id: id) returned _ }

  _ = trip(db, user_id, id, :see)
  reader = private_rows.read_as(id)
  newest_first = db.events.all().under(id).reversed()
  newest_first.page(cursor, size, (key, stored) => some((key.1, try stored.read(reader))))
}

fn open(db: State, id: Str) -> Trip? {
  stored = try db.trips.get(id)
  stored.read(private_rows.read_as(id))
}
