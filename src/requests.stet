// Asking for the place of someone in line, and the organizer's answer.
import calls
import server/backend { Tx, User }
import server/private_rows { Private }
import ./access
import ./joining
import ./request { Request, Status }
import ./roster { Roster }
import ./state { State }

const max_requests = 50

// `id` is the guest's user id.
pub data ListedRequest { key id: Text, name: Text, address: Text, status: Status }

// The oldest comes first. This is empty for anyone but the organizer.
export query list(user: User, db: State, id: Text) -> List<ListedRequest> {
  roster = Roster(db, access.trip(db, user.id, id, :see).people)
  access.requests(db, user.id, id).map(((guest, address, status)) => {
    ListedRequest { id: guest, name: roster.guest(db, guest).name, address, status }
  })
}

export mutation ask(edit db: State, edit tx: Tx, id: Text, code: Text) {
  // Rule 13: asking changes nobody's share. It opens no more of the trip, and adds no history.
  claim identical(db.trips, old db.trips) and identical(db.events, old db.events)

  // Asking again changes nothing.
  claim if (old db).status_of(id, tx.user_id) is not none { identical(db, old db) }

  // The organizer will see the address that they sign in with.
  claim if succeeds and (old db).status_of(id, tx.user_id) is none {
    db.saved_address(id, tx.user_id) == (old tx.members).get(tx.user_id)?.name
  }

  trip = access.linked_trip(db, id, code)
  if db.requests.has((id, tx.user_id)) { return }
  if joining.why_closed(trip, trip.day_at(tx.now)) is some(reason) { fail calls.invalid(reason) }
  if not access.needs_approval(db, id, trip, tx.user_id) {
    fail calls.invalid("You wouldn't be taking anyone's place, so there's no need to ask.")
  }

  if db.requests.count_under(id) >= max_requests {
    fail calls.invalid(
      "This trip already has {max_requests} requests. The organizer can clear them by replacing its link."
    )
  }

  address = tx.members.get(tx.user_id)?.name else panic("they're signed in")
  request = Request { order: tx.new_id(), address: Private(id, address), status: :unanswered }
  db.requests.insert((id, tx.user_id), request)
}

export mutation answer(edit db: State, edit tx: Tx, id: Text, guest: Text, is_approved: Bool) {
  claim if succeeds { identical(db, old db) or db.is_fair_save(old db, id, tx) }

  // Rule 13: an answer changes nobody's share, and holds no place.
  claim every trip_id: Text {
    identical(db.saved_trip(trip_id), (old db).saved_trip(trip_id))
  }

  // It's saved as it was given, and for nobody else.
  claim if succeeds {
    db.status_of(id, guest) == if is_approved { Status.approved } else { Status.declined }
  }

  claim db.requests.differs_only_at(old db.requests, (id, guest))

  trip = access.trip(db, tx.user_id, id, :manage)
  request = db.requests.get((id, guest))
    else fail calls.not_found("That request is gone. They've joined, or the link was replaced.")
  status: Status = if is_approved { :approved } else { :declined }
  if status == request.status { return }

  db.requests.put((id, guest), Request { ..request, status })
  named = Roster(db, trip.people).guest(db, guest)
  db.save(edit tx, id, trip, if is_approved { :approved(named) } else { :declined(named) })
}
