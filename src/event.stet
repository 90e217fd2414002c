// Something that happened on a trip, as it's saved. The page and NOTES.md call it a line of
// history.
import time
import ./cost { Booking, Cents, Day }
import ./trip { Plan }

// Someone who has asked for a place. If they're new to the trip, `name` is just their account's,
// and may be a traveler's too.
pub data Guest { name: Text, is_new: Bool }

// A payment, with its people by name.
pub data Transfer { sender: Text, receiver: Text, amount: Cents }

// People other than the actor are saved by name, since that's all that is shown of them.
pub type Deed =
  | planned
  | replanned(Plan)
  | handed_over(to: Text)
  | replaced_link
  | joined(releasing: Text?)
  | came_back
  | left(owing: Cents)
  | added_cost(Booking)
  | changed_cost(was: Booking, now: Booking)
  | removed_cost(Booking)
  | set_paid(name: Text, total: Cents)  // Only older trips have this.
  | approved(Guest)
  | declined(Guest)
  | paid_supplier(name: Text, title: Text, was: Cents, now: Cents)
  | recorded_payment(Transfer, is_confirmed: Bool)
  | confirmed_payment(Transfer)
  | canceled_payment(Transfer)
  | cleared_total(name: Text, total: Cents)
  | moved(days: Int, starts: Day, ends: Day)  // `days` is negative for an earlier date.

pub data Event { day: time.Date, actor: Text, deed: Deed }
