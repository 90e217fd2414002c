// Why a trip's books can always be settled, and what a payment does to that. None of this runs.
part of books

// What a payment adds to someone's "paid".
spec fn effect_on(person: Str, payment: Payment) -> Int {
  amount = if payment.stage is :confirmed { payment.amount.units } else { 0 }
  (if person == payment.sender { amount } else { 0 })
    - (if person == payment.receiver { amount } else { 0 })
}

// This is `balance_of` for claims, whose sums can't overflow.
spec fn Books.left_to_pay(self, person: Str) -> Int {
  unpaid_by(self, person, @bills.size)
    - @payments.sum(payment => effect_on(person, payment))
    - @trip.old_total_of(person).units
}

spec fn Books.to_settle(self) -> [Int] {
  due = @bills.sum(bill => bill.due)
  @trip.people.map(
    person => @left_to_pay(person) - (if person == @trip.organizer { due } else { 0 })
  )
}

spec fn Books.are_settled_by(self, repayments: [Repayment]) -> Bool {
  are_repayments_for(repayments, @to_settle())
}

// No cent is lost or counted twice, so `Books.repayments` meets what `repayments_for` requires.
pub proof fn balances_add_up(books: Books) {
  require books.can_settle() and books.trip.lists_everyone_once()
  require every payment in books.payments {
    books.trip.people.has(payment.sender) and books.trip.people.has(payment.receiver)
  }

  claim books.to_settle().sum() == 0

  payments_cancel_out(books.trip.people, books.payments, books.payments.size)
  bills_add_up(books, books.bills.size)
  counted_once(books.trip.people, books.trip.organizer, books.bills.sum(bill => bill.due))
  prove books.trip.people.sum(person => books.left_to_pay(person))
    == books.bills.sum(bill => bill.due)
}

// Their share of the first `count` costs, less what counts as paid toward those.
spec fn unpaid_by(books: Books, person: Str, count: Int) -> Int {
  books.bills[..count].sum(bill => bill.unpaid_by(books.trip, person))
}

proof fn unpaid_is_share_less_paid(books: Books, person: Str, count: Size) {
  require count <= books.bills.size

  spec trip = books.trip
  claim unpaid_by(books, person, count)
    == trip.sheet.costs[..count].sum(cost => trip.sheet.share(person, cost))
      - books.bills[..count].sum(
        bill => trip.paid_toward(bill.cost.id, person).units - bill.refund_to(person)
      )

  if count > 0 { unpaid_is_share_less_paid(books, person, count - 1) }
}

proof fn bills_add_up(books: Books, count: Size) {
  require books.trip.lists_everyone_once() and count <= books.bills.size
  claim books.trip.people.sum(person => unpaid_by(books, person, count))
    == books.bills[..count].sum(bill => bill.due)

  if count > 0 { bills_add_up(books, count - 1) }
}

proof fn payments_cancel_out(people: [Text], payments: [Payment], count: Size) {
  require are_distinct(people) and count <= payments.size
  require every payment in payments { people.has(payment.sender) and people.has(payment.receiver) }
  claim people.sum(person => payments[..count].sum(payment => effect_on(person, payment))) == 0

  if count > 0 {
    spec last = payments[count - 1]
    payments_cancel_out(people, payments, count - 1)
    counted_once(people, last.sender, last.amount.units)
    counted_once(people, last.receiver, last.amount.units)
    prove people.sum(person => effect_on(person, last)) == 0
  }
}

// Rule 15. `was` and `now` are a trip's repayments, before and after all or part of one is paid.
pub proof fn paying_changes_no_other_repayment(
  before: Books,
  after: Books,
  was: [Repayment],
  now: [Repayment],
  paid: Repayment,
) {
  spec people = before.trip.people

  require identical(after.trip, before.trip)
    and before.are_settled_by(was)
    and after.are_settled_by(now)
  require paid.sender < people.size and paid.receiver < people.size
  require 0 < paid.amount <= amount_between(was, paid.sender, paid.receiver)
  require every at, person in people {
    after.payments.sum(payment => effect_on(person, payment))
      == before.payments.sum(payment => effect_on(person, payment))
        + change_for(at, paid.sender, paid.receiver, paid.amount)
  }

  claim every i in 0..people.size {
    every j in 0..people.size {
      amount_between(now, i, j)
        == amount_between(was, i, j)
          - (if i == paid.sender and j == paid.receiver { paid.amount } else { 0 })
    }
  }

  prove identical(after.bills, before.bills)
  paying_keeps_other_repayments(
    before.to_settle(),
    after.to_settle(),
    was,
    now,
    paid.sender,
    paid.receiver,
    paid.amount,
  )
}

// Rule 21. `moving.move` claims that it changes a trip and its payments no more than this.
pub proof fn redating_changes_no_balance(before: Books, after: Books, at: Size) {
  require after.trip.is_redated(before.trip) and identical(after.payments, before.payments)
  require before.trip.lists_everyone_once() and at < before.trip.people.size
  claim after.left_to_pay(before.trip.people[at]) == before.left_to_pay(before.trip.people[at])

  redating_changes_no_bill(before, after, at, before.bills.size)
}

proof fn redating_changes_no_bill(before: Books, after: Books, at: Size, count: Size) {
  require after.trip.is_redated(before.trip) and count <= before.bills.size
  require before.trip.lists_everyone_once() and at < before.trip.people.size

  spec person = before.trip.people[at]
  claim unpaid_by(after, person, count) == unpaid_by(before, person, count)

  if count > 0 {
    redating_changes_no_bill(before, after, at, count - 1)
    redating_changes_no_share(before.trip.sheet, after.trip.sheet)
    same_shares_same_bill(
      before.trip,
      after.trip,
      before.bills[count - 1],
      after.bills[count - 1],
      at,
    )
  }
}
