// A trip's books: what each person has paid, their balance, and what suppliers are due.
part books_proofs

import ./bill { Bill, same_shares_same_bill }
import ./cost { Cents }
import ./payment { Payment }
import ./repayment {
  Repayment, amount_between, are_repayments_for, change_for, net_sent,
  paying_keeps_other_repayments, repayments_for,
}
import ./sheet { redating_changes_no_share }
import ./trip { Trip, are_distinct, counted_once }

// None of this is saved. `sent` is what each person has sent, less what they've received.
pub type Books {
  pub readonly trip: Trip,
  pub readonly payments: List<Payment>,
  pub readonly bills: List<Bill>,
  sent: Map<Text, Cents>,
}
  claim identical(@bills, @trip.sheet.costs.map(cost => Bill(@trip, cost)))
  claim @bills.size == @trip.sheet.costs.size and every i, bill in @bills {
    identical(bill.cost, @trip.sheet.costs[i])
      and (not @trip.lists_everyone_once() or (bill.adds_up(@trip) and bill.refunds_in_turn(@trip)))
  }
  // Only a confirmed payment counts, and it counts once.
  claim every person: Text {
    (@sent.get(person) else 0) == @payments.sum(payment => effect_on(person, payment))
  }

pub fn Books.new(take trip: Trip, take payments: List<Payment>) -> Books {
  var sent = Map<Text, Cents>()
  for done, payment in payments {
    invariant every person: Text {
      (sent.get(person) else 0) == payments[..done].sum(earlier => effect_on(person, earlier))
    }

    if payment.stage is not :confirmed { continue }
    sent.get_or_insert(payment.sender, 0) += payment.amount.units
    sent.get_or_insert(payment.receiver, 0) -= payment.amount.units
  }

  bills = trip.sheet.costs.map(cost => Bill(trip, cost))
  Books { trip, payments, bills, sent }
}

pub fn Books.suppliers_due(self) -> Cents { @bills.sum(bill => bill.due) }

pub fn Books.refunds_to(self, person: Str) -> Cents { @bills.sum(bill => bill.refund_to(person)) }

pub fn Books.paid_by(self, person: Str) -> Cents {
  to_suppliers =
    @bills.sum(bill => @trip.paid_toward(bill.cost.id, person).units - bill.refund_to(person))
  to_suppliers + (@sent.get(person) else 0) + @trip.old_total_of(person).units
}

// What they have left to pay. It's negative if they should get money back.
pub fn Books.balance_of(self, person: Str) -> Cents {
  claim result == @left_to_pay(person)

  proof unpaid_is_share_less_paid(self, person, @bills.size)
  @trip.sheet.owed_by(person) - @paid_by(person)
}

// Nobody knows where the money in an old total went.
pub fn Books.can_settle(self) -> Bool { @trip.old_totals.is_empty() }

// In settling up, the organizer collects whatever suppliers are still due.
pub fn Books.collected_by(self, person: Str) -> Cents {
  if @can_settle() and person == @trip.organizer { @suppliers_due() } else { 0 }
}

// Who is to pay whom. A repayment's people are indexes into the trip's `people`.
pub fn Books.repayments(self) -> List<Repayment> {
  // Rule 15: they bring every balance to zero, but the organizer's to what suppliers are due.
  claim if @can_settle() {
    every at, person in @trip.people {
      @balance_of(person) - net_sent(result, at)
        == if person == @trip.organizer { @suppliers_due() } else { 0 }
    }
  }

  claim if @can_settle() { @are_settled_by(result) }

  if not @can_settle() { return [] }
  balances = @trip.people.map(person => @balance_of(person) - @collected_by(person))
  prove identical(balances, @to_settle())
  repayments_for(balances)
}

// Everyone who is named in their repayments, or in their payments that aren't canceled.
pub fn Books.named_to(self, person: Str) -> List<Text> {
  claim every other in result { @trip.people.has(other) }

  people = @trip.people
  repayments =
    @repayments().filter(it => people[it.sender] == person or people[it.receiver] == person)
  own = @payments.filter(payment => payment.stage != :canceled and payment.involves(person))
  people.filter(other => {
    repayments.any(it => people[it.sender] == other or people[it.receiver] == other)
      or own.any(payment => payment.involves(other))
  })
}

// Whether anyone but the organizer has money at stake.
pub fn Books.concern_others(self) -> Bool {
  // Deleting and its rule both call this, so only this claim would notice if it missed someone.
  claim result or every person: Text {
    person == @trip.organizer or not @trip.sheet.has_place(person)
  }

  claim result or every person in @trip.people {
    person == @trip.organizer or (@balance_of(person) == 0 and @refunds_to(person) == 0)
  }

  claim result or every payment in @payments { payment.stage != :unconfirmed }

  @trip.sheet.places.size > 1
    or @payments.any(payment => payment.stage is :unconfirmed)
    or @trip.people.any(person => person != @trip.organizer and not @is_settled(person))
}

pub fn Books.is_settled(self, person: Str) -> Bool {
  @balance_of(person) == 0 and @refunds_to(person) == 0
}
