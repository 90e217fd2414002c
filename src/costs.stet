// A trip's costs, which its organizer enters.
import calls { CallError, Edit, Seen }
import fields
import time
import server/backend { Now, Tx, User }
import ../share/names { isolated }
import ./access
import ./cost { Booking, Cents, Cost }
import ./sheet { Sheet }
import ./state { State }
import ./trip { Trip }

const max_costs = 100

pub data ListedCost { cost: Cost, is_locked: Bool, payer_count: Int, total: Cents, my_share: Cents }
pub ListedCost is fields.Fields

// They're in the order in which they lock.
export query list(user: User, now: Now, db: State, id: Text) -> List<ListedCost> {
  trip = access.trip(db, user.id, id, :see)
  listed_for(trip.sheet, user.id, trip.day_at(now))
}

pub fn listed_for(sheet: Sheet, person: Str, today: time.Date) -> List<ListedCost> {
  sheet.costs_by_last_day().map(cost => {
    payer_count = sheet.payer_count(cost)
    ListedCost {
      cost,
      is_locked: cost.is_locked(today),
      payer_count,
      total: cost.total(payer_count),
      my_share: sheet.share(person, cost),
    }
  })
}

export mutation add(edit db: State, edit tx: Tx, id: Text, booking: Booking) {
  claim if succeeds { db.is_fair_save(old db, id, tx) }

  var trip = access.trip(db, tx.user_id, id, :manage)
  if trip.sheet.costs.size >= max_costs {
    fail calls.invalid("A trip can have up to {max_costs} costs.")
  }

  check_last_day(trip, booking)
  trip.sheet.add_cost(Cost { id: tx.new_id(), booking })
  db.save(edit tx, id, trip, :added_cost(booking))
}

export mutation change(
  edit db: State,
  edit tx: Tx,
  id: Text,
  cost_id: Text,
  edited: Edit<Booking>,
) -> Booking {
  claim if succeeds { identical(db, old db) or db.is_fair_save(old db, id, tx) }

  var trip = access.trip(db, tx.user_id, id, :manage)
  at = index_of(trip, cost_id)
  saved = copy trip.sheet.costs[at]
  booking = edited.over(saved.booking)
  if booking == saved.booking { return booking }
  if not trip.sheet.change_cost(at, booking, trip.day_at(tx.now)) {
    fail calls.invalid("This cost is locked in, so you can only rename it or lower it.")
  }

  check_last_day(trip, booking)
  db.save(edit tx, id, trip, :changed_cost(saved.booking, booking))
  booking
}

// A cost that's locked in can be removed too, since it may have been refunded or mistyped.
export mutation remove(edit db: State, edit tx: Tx, id: Text, seen: Seen<Cost>) {
  claim if succeeds { db.is_fair_save(old db, id, tx) }

  var trip = access.trip(db, tx.user_id, id, :manage)
  saved = copy trip.sheet.costs[index_of(trip, seen.value.id)]
  seen.check_unchanged(saved)
  if trip.sum_paid(saved.id) != 0 {
    fail calls.invalid("Something has been paid toward this cost. Record its refund first.")
  }

  trip.sheet.remove_cost(saved.id)
  db.save(edit tx, id, trip, :removed_cost(saved.booking))
}

pub fn index_of(trip: Trip, cost_id: Str) -> Size {
  trip.sheet.costs.find_where(cost => cost.id == cost_id)
    else fail calls.not_found("That cost has been removed.")
}

// The refusal for dates on which a trip would end before this cost's last day.
pub fn ends_too_soon_for(cost: Cost) -> CallError {
  calls.invalid("The trip can't end before the last day to cancel {isolated(cost.booking.title)}.")
}

fn check_last_day(trip: Trip, booking: Booking) {
  if booking.last_day > trip.plan.ends {
    fail calls.invalid("The last day to cancel can't be after the trip ends.")
  }
}
