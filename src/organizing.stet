// What an organizer does to the trip itself.
import calls { Edit }
import server/backend { Tx }
import ./access
import ./books { Books }
import ./costs
import ./roster { Roster }
import ./state { State }
import ./trip { Plan }

export mutation change_plan(edit db: State, edit tx: Tx, id: Text, edited: Edit<Plan>) -> Plan {
  claim if succeeds { identical(db, old db) or db.is_fair_save(old db, id, tx) }

  var trip = access.trip(db, tx.user_id, id, :manage)
  plan = edited.over(trip.plan)
  if plan == trip.plan { return plan }
  if trip.sheet.costs.first_where(cost => cost.booking.last_day > plan.ends) is some(late) {
    fail costs.ends_too_soon_for(late)
  }

  trip.plan = plan
  db.save(edit tx, id, trip, :replanned(plan))
  plan
}

export mutation hand_over(edit db: State, edit tx: Tx, id: Text, person: Text) {
  claim if succeeds { db.is_fair_save(old db, id, tx) }

  var trip = access.trip(db, tx.user_id, id, :manage)
  if trip.role_of(person) != :traveler {
    fail calls.invalid("Choose someone else who is still going.")
  }

  trip.organizer = person
  db.save(edit tx, id, trip, :handed_over(Roster(db, trip.people).name_of(person)))
}

export mutation replace_link(edit db: State, edit tx: Tx, id: Text) {
  claim if succeeds { db.is_fair_save(old db, id, tx) }

  var trip = access.trip(db, tx.user_id, id, :manage)
  trip.link_code = tx.new_id()
  _ = db.requests.remove_range(:under(id))
  db.save(edit tx, id, trip, :replaced_link)
}

export mutation delete(edit db: State, edit tx: Tx, id: Text) {
  trip = access.trip(db, tx.user_id, id, :manage)
  if Books(trip, access.payments(db, tx.user_id, id)).concern_others() {
    fail calls.invalid(
      "Other people are on this trip, or have yet to settle up, so it can't be deleted."
    )
  }

  _ = db.events.remove_range(:under(id))
  _ = db.requests.remove_range(:under(id))
  _ = db.payments.remove_range(:under(id))
  db.trips.remove(id)
}
