// Moving a trip, with its costs' last days, to new dates.
import calls
import time
import server/backend { Tx }
import ./access
import ./cost { Day, moved_by }
import ./state { State }
import ./trip { Plan, Trip }

// This takes a day, and not a number of days, so a second screen can't move the trip twice.
export mutation move(edit db: State, edit tx: Tx, id: Text, starts: Day) {
  claim if succeeds { identical(db, old db) or db.is_fair_save(old db, id, tx) }

  trip = access.trip(db, tx.user_id, id, :manage)
  if starts == trip.plan.starts { return }

  after = moved(trip, starts, trip.day_at(tx.now))
  days = time.days_between(trip.plan.starts, starts)
  db.save(edit tx, id, after, :moved(days, starts, after.plan.ends))
}

fn moved(take trip: Trip, starts: Day, today: time.Date) -> Trip {
  if starts < today { fail calls.invalid("Choose today or a later day.") }

  days = time.days_between(trip.plan.starts, starts)
  ends = moved_by(trip.plan.ends, days)
    else fail calls.invalid("That would take the trip past the year 2999.")

  for cost in trip.sheet.costs_by_last_day() {
    (title, last_day) = (cost.booking.title, cost.booking.last_day)
    if trip.sheet.is_fixed(cost, today) {
      // This can only happen if the clock has been set back.
      if last_day > ends {
        fail calls.invalid("The trip can't end before the last day to cancel {title}.")
      }
    } else if time.days_between(today, last_day) + days < 0 {
      fail calls.invalid("That would lock {title} in at once. Choose a later day.")
    }
  }

  trip.plan = Plan { ..trip.plan, starts, ends }
  trip.sheet.move_costs(days, today)
  trip
}
