// Recording, confirming and canceling a payment from one person to another.
import calls
import fields
import time
import server/backend { Tx, User }
import ./access
import ./cost { Amount }
import ./event { Deed, Transfer }
import ./payment { Payment, Stage }
import ./roster { Roster }
import ./state { State }
import ./trip { Trip }

const max_recorded = 500
const page_size = 25

pub data ListedPayment {
  key id: Text,
  transfer: Transfer,
  day: time.Date,
  may_confirm: Bool,
  may_cancel: Bool,
}

pub ListedPayment is fields.Fields

// Pages count from 1, and there's always at least one.
pub data PaymentPage { rows: List<ListedPayment>, number: Size, page_count: Size }

// Those that await the user come first, and then the newest. If there's no such page, as when its
// last payment has just been confirmed, this gives the nearest.
export query list(user: User, db: State, id: Text, is_confirmed: Bool, page: Int) -> PaymentPage {
  trip = access.joined_trip(db, user.id, id)
  stage: Stage = if is_confirmed { :confirmed } else { :unconfirmed }
  var found = access.payments(db, user.id, id)
  found.retain(
    payment => payment.stage == stage
      and access.may_see(trip, user.id, payment.sender, payment.receiver)
  )
  found.reverse()
  found.sort_by(payment => not payment.awaits(user.id))

  roster = Roster(db, trip.people)
  page_count = max(found.size.ceil_div(page_size), 1)
  number = page.clamp(1, page_count)
  shown = found[(number - 1) * page_size..min(number * page_size, found.size)]
  rows = shown.map(payment => ListedPayment {
    id: payment.id,
    transfer: named(roster, payment),
    day: payment.day,
    may_confirm: not is_confirmed and access.may_confirm(trip, user.id, payment),
    may_cancel: not is_confirmed
      and access.may_handle(trip, user.id, payment.sender, payment.receiver),
  })

  PaymentPage { rows, number, page_count }
}

export mutation record(
  edit db: State,
  edit tx: Tx,
  id: Text,
  sender: Text,
  receiver: Text,
  amount: Amount,
) {
  // Rule 17: no payment changes anyone's share, price of leaving or turn in line.
  claim identical(db.trips, old db.trips)

  trip = access.joined_trip(db, tx.user_id, id)
  (recorder, day) = (copy tx.user_id, trip.day_at(tx.now))
  var payment = Payment {
    id: tx.new_id(),
    sender,
    receiver,
    amount,
    recorder,
    day,
    stage: :unconfirmed,
  }

  if db.payments.has((id, payment.id)) { panic("a new payment has a new id") }
  if not access.may_handle(trip, recorder, sender, receiver) { fail access.not_your_payment }
  if sender == receiver { fail calls.invalid("Choose two different people.") }
  known = access.known_people(db, id, trip, recorder, none)
  if not known.has(sender) or not known.has(receiver) { fail access.never_joined }

  if db.payments.count_by(it => it.recorder, (id, recorder)) >= max_recorded {
    fail calls.invalid("You can record up to {max_recorded} payments on a trip.")
  }

  is_confirmed = access.may_confirm(trip, recorder, payment)
  if is_confirmed { payment.stage = :confirmed }
  transfer = named(Roster(db, trip.people), payment)
  db.save_payment(edit tx, id, trip, payment, :recorded_payment(transfer, is_confirmed))
}

// Only a payment's stage ever changes, so its id says all that the user saw.
export mutation confirm(edit db: State, edit tx: Tx, id: Text, payment_id: Text) {
  claim identical(db.trips, old db.trips)
  claim if succeeds {
    identical(db, old db) or db.is_fair_payment(old db, id, payment_id, tx)
  }

  (trip, payment) = access.payment(db, tx.user_id, id, payment_id)
  if not access.may_confirm(trip, tx.user_id, payment) {
    fail calls.forbidden(
      "Only its receiver can confirm a payment, or an organizer who didn't send it."
    )
  }

  conclude(edit db, edit tx, id, trip, payment, :confirmed)
}

export mutation cancel(edit db: State, edit tx: Tx, id: Text, payment_id: Text) {
  claim identical(db.trips, old db.trips)
  claim if succeeds {
    identical(db, old db) or db.is_fair_payment(old db, id, payment_id, tx)
  }

  (trip, payment) = access.payment(db, tx.user_id, id, payment_id)
  if not access.may_handle(trip, tx.user_id, payment.sender, payment.receiver) {
    fail access.not_your_payment
  }

  conclude(edit db, edit tx, id, trip, payment, :canceled)
}

// Confirms or cancels a payment for good. Doing the same again changes nothing.
fn conclude(edit db: State, edit tx: Tx, id: Str, trip: Trip, payment: Payment, stage: Stage) {
  require stage != :unconfirmed

  if payment.stage == stage { return }
  if payment.stage is :canceled { fail calls.invalid("That payment has been canceled.") }
  if payment.stage is :confirmed {
    fail calls.invalid(
      "That payment is confirmed, so it's final. Record one the other way to mend it."
    )
  }

  transfer = named(Roster(db, trip.people), payment)
  deed: Deed = if stage is :confirmed {
    :confirmed_payment(transfer)
  } else {
    :canceled_payment(transfer)
  }

  db.save_payment(edit tx, id, trip, Payment { ..payment, stage }, deed)
}

fn named(roster: Roster, payment: Payment) -> Transfer {
  Transfer {
    sender: roster.name_of(payment.sender),
    receiver: roster.name_of(payment.receiver),
    amount: payment.amount.units,
  }
}
