// What any change to a saved trip has to respect. These don't call the code that makes the changes,
// so that one mistake can't be in both.
import time
import ./cost { Booking }
import ./trip { Trip }

// `actor` changed the trip from `before` to `after`, on the trip's own `today`.
pub data Change { before: Trip, after: Trip, actor: Text, today: time.Date }

pub fn Change.respects_organizer(self) -> Bool {
  @actor == @before.organizer
    or (@after.plan == @before.plan
      and @after.organizer == @before.organizer
      and @after.sheet.costs == @before.sheet.costs)
}

// Another zone would move every deadline, and another currency would change every price.
pub fn Change.keeps_zone_and_currency(self) -> Bool {
  @after.zone == @before.zone and @after.currency == @before.currency
}

pub fn Change.keeps_locked_costs(self) -> Bool {
  every _, was in @before.sheet.costs {
    every _, cost in @after.sheet.costs {
      cost.id != was.id or not was.is_locked(@today) or is_no_worse(was.booking, cost.booking)
    }
  }
}

fn is_no_worse(was: Booking, now: Booking) -> Bool {
  now.amount <= was.amount and now.pricing == was.pricing and now.last_day == was.last_day
}
