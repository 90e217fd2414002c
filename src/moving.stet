// Moving a trip, with its costs' last days, to new dates.
import calls { CallError }
import time
import server/backend { Now, Tx, User }
import ../share/names { isolated }
import ./access
import ./cost { Day, Title, moved_by }
import ./costs
import ./state { State }
import ./trip { Plan, Trip, day_in }

// A cost `stays` if it's locked in.
pub data MovedCost { key id: Text, title: Title, last_day: Day, stays: Bool }

// `days` is negative for an earlier date.
pub data NewDates { days: Int, plan: Plan, costs: List<MovedCost> }

// A refusal is a result, since a page goes on showing the last result of a query that fails.
pub type Preview = allowed(NewDates) | refused(reason: Text)

// This moves a copy of the trip, so its dates and its refusals can't differ from those of `move`.
export query preview(user: User, now: Now, db: State, id: Text, starts: time.Date) -> Preview {
  trip = access.trip(db, user.id, id, :manage)
  today = trip.day_at(now)
  after = moved(trip, starts, today) catch CallError(refusal) { return :refused(refusal.message) }
  costs = after.sheet.costs_by_last_day().map(cost => MovedCost {
    id: cost.id,
    title: cost.booking.title,
    last_day: cost.booking.last_day,
    stays: after.sheet.is_fixed(cost, today),
  })

  days = time.days_between(trip.plan.starts, starts)
  :allowed(NewDates { days, plan: after.plan, costs })
}

// This takes a day, and not a number of days, so a second screen can't move the trip twice.
export mutation move(edit db: State, edit tx: Tx, id: Text, starts: time.Date) {
  claim if succeeds { identical(db, old db) or db.is_fair_save(old db, id, tx) }

  // Rule 22.
  claim if fails { identical(db, old db) }

  // Rule 21: only dates change, and `redating_changes_no_balance` says what follows from that.
  claim identical(db.payments, old db.payments)
  claim if succeeds {
    (old db).saved_trip(id) is some(was)
      and db.saved_trip(id) is some(saved)
      and day_in(was.zone, tx.now) is some(today)
      and saved.is_redated(was)
      and is_moved(was, saved, starts, today)
      and locks_the_same_costs(was, saved, today)
  }

  claim if (old db).saved_trip(id)?.plan.starts == starts { identical(db, old db) }

  trip = access.trip(db, tx.user_id, id, :manage)
  after = moved(trip, starts, trip.day_at(tx.now))
  days = time.days_between(trip.plan.starts, starts)
  if days == 0 { return }
  db.save(edit tx, id, after, :moved(days, after.plan.starts, after.plan.ends))
}

fn moved(take trip: Trip, starts: time.Date, today: time.Date) -> Trip {
  claim if succeeds {
    result.is_redated(old trip) and is_moved(old trip, result, starts, today)
  }

  claim if succeeds { locks_the_same_costs(old trip, result, today) }

  if starts == trip.plan.starts { return trip }
  if starts < today { fail calls.invalid("Choose today or a later day.") }

  days = time.days_between(trip.plan.starts, starts)
  (some(first_day), some(ends)) = (Day.of(starts), moved_by(trip.plan.ends, days))
    else fail calls.invalid("That would take the trip past the year 2999.")

  for cost in trip.sheet.costs_by_last_day() {
    (title, last_day) = (cost.booking.title, cost.booking.last_day)
    if trip.sheet.is_fixed(cost, today) {
      // This can only happen if the clock has been set back.
      if last_day > ends { fail costs.ends_too_soon_for(cost) }
    } else if time.days_between(today, last_day) + days < 0 {
      fail calls.invalid("That would lock {isolated(title)} in at once. Choose a later day.")
    }
  }

  trip.plan = Plan { ..trip.plan, starts: first_day, ends }
  trip.sheet.move_costs(days, today)
  trip
}

// The trip's end, and the last day of each cost that's still open, have moved as far as its start.
spec fn is_moved(before: Trip, after: Trip, starts: time.Date, today: time.Date) -> Bool {
  days = time.days_between(before.plan.starts, starts)
  after.plan.starts == starts
    and (days == 0 or today <= starts)
    and time.days_between(before.plan.ends, after.plan.ends) == days
    and every i, was in before.sheet.costs {
      is_open = today <= was.booking.last_day and not before.sheet.holds_anyone_to(was)
      time.days_between(was.booking.last_day, after.sheet.costs[i].booking.last_day)
        == if is_open { days } else { 0 }
    }
}

// Nobody finds that they're suddenly held to a cost, or that others can suddenly walk away from
// one.
spec fn locks_the_same_costs(before: Trip, after: Trip, today: time.Date) -> Bool {
  every i, was in before.sheet.costs {
    after.sheet.costs[i].is_locked(today) == was.is_locked(today)
  }
}
