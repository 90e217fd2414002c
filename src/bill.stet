// What a cost's supplier is still due, or has to give back.
import ./cost { Cents, Cost }
import ./trip { Trip, are_distinct, counted_once, every_cost_is_covered }

// `refunds` is by user id.
pub type Bill { pub readonly cost: Cost, pub readonly due: Cents, refunds: Map<Text, Cents> }

pub fn Bill.new(trip: Trip, cost: Cost) -> Bill {
  claim identical(result.cost, cost)

  // Nobody is sent to collect more than they paid over their share, or while the supplier is due
  // any.
  claim every person: Text {
    0
      <= result.refund_to(person)
      <= (if result.due > 0 { 0 } else { surplus_of(trip, cost, person) })
  }

  claim result.due >= 0
  claim if trip.lists_everyone_once() { result.adds_up(trip) and result.refunds_in_turn(trip) }

  unpaid = trip.total_of(cost) - trip.sum_paid(cost.id)

  // Nobody knows whom the supplier will pay back, so this is a guess.
  var excess = max(-unpaid, 0), refunds = Map<Text, Cents>()
  spec whole = excess
  for done, person in trip.people {
    invariant excess == max(whole - trip.people[..done].sum(it => surplus_of(trip, cost, it)), 0)
    invariant every other: Text {
      0 <= (refunds.get(other) else 0) <= min(whole, surplus_of(trip, cost, other))
    }

    invariant if are_distinct(trip.people) {
      trip.people[..done].sum(it => refunds.get(it) else 0) == whole - excess
        and every i in done..trip.people.size { not refunds.has(trip.people[i]) }
    }

    invariant if are_distinct(trip.people) {
      every at in 0..done {
        (refunds.get(trip.people[at]) else 0) == refund_at(trip, cost, at)
      }
    }

    if excess == 0 { continue }
    surplus = max(trip.paid_toward(cost.id, person).units - trip.sheet.share(person, cost), 0)
    refund = min(surplus, excess)
    refunds[person] = refund
    excess -= refund
  }

  prove if trip.lists_everyone_once() {
    trip.people.sum(person => trip.sheet.share(person, cost)) == trip.total_of(cost)
  } by {
    every_cost_is_covered(trip, cost)
    if trip.lists_everyone_once() { people_hold_the_places(trip, cost, trip.sheet.places.size) }
  }

  bill = Bill { cost, due: max(unpaid, 0), refunds }
  proof sums_split(bill, trip, trip.people.size)
  bill
}

pub fn Bill.refund_to(self, person: Str) -> Cents { @refunds.get(person) else 0 }

// Once the refunds are left out, what people haven't paid of their shares is just what's due.
pub spec fn Bill.adds_up(self, trip: Trip) -> Bool {
  trip.people.sum(person => @unpaid_by(trip, person)) == @due
}

// Their share, less what counts as paid toward it.
pub spec fn Bill.unpaid_by(self, trip: Trip, person: Str) -> Int {
  trip.sheet.share(person, @cost) - trip.paid_toward(@cost.id, person).units + @refund_to(person)
}

spec fn surplus_of(trip: Trip, cost: Cost, person: Str) -> Int {
  require person.size <= Size.max_items()

  max(trip.paid_toward(cost.id, person).units - trip.sheet.share(person, cost), 0)
}

// Each gets what those who joined before them have left of the excess, up to their own surplus.
pub spec fn Bill.refunds_in_turn(self, trip: Trip) -> Bool {
  every at, person in trip.people { @refund_to(person) == refund_at(trip, @cost, at) }
}

// This is `Trip.total_of` for claims, whose products can't overflow.
spec fn total(trip: Trip, cost: Cost) -> Int {
  count = if cost.booking.pricing is :per_person { trip.sheet.payer_count(cost) } else { 1 }
  cost.booking.amount.units * count
}

spec fn refund_at(trip: Trip, cost: Cost, at: Int) -> Int {
  excess = trip.people.sum(person => trip.paid_toward(cost.id, person).units) - total(trip, cost)
  left = excess - trip.people[..at].sum(person => surplus_of(trip, cost, person))
  min(max(left, 0), surplus_of(trip, cost, trip.people[at]))
}

// The first `count` places' shares come to the same, whether they're added up by place or by
// person.
proof fn people_hold_the_places(trip: Trip, cost: Cost, count: Size) {
  require trip.lists_everyone_once() and count <= trip.sheet.places.size

  spec places = trip.sheet.places[..count]
  claim places.sum(place => trip.sheet.share(place.person, cost)) == trip.people.sum(person => {
    if places.any(place => place.person == person) { trip.sheet.share(person, cost) } else { 0 }
  })

  if count > 0 {
    spec last = places[count - 1].person
    people_hold_the_places(trip, cost, count - 1)
    counted_once(trip.people, last, trip.sheet.share(last, cost))
  }
}

// The second claim is why the surpluses always cover an excess.
proof fn sums_split(bill: Bill, trip: Trip, count: Size) {
  require count <= trip.people.size

  spec people = trip.people[..count]
  spec unpaid = people.sum(person => trip.sheet.share(person, bill.cost))
    - people.sum(person => trip.paid_toward(bill.cost.id, person).units)
  claim people.sum(person => bill.unpaid_by(trip, person))
    == unpaid + people.sum(person => bill.refunds.get(person) else 0)
  claim people.sum(person => surplus_of(trip, bill.cost, person)) >= -unpaid

  if count > 0 { sums_split(bill, trip, count - 1) }
}

// A bill doesn't depend on its cost's last day.
pub proof fn same_shares_same_bill(before: Trip, after: Trip, was: Bill, now: Bill, at: Size) {
  require after.is_redated(before) and at < before.people.size
  require was.refunds_in_turn(before) and now.refunds_in_turn(after)
  require now.cost.id == was.cost.id and total(after, now.cost) == total(before, was.cost)
  require every person: Text {
    after.sheet.share(person, now.cost) == before.sheet.share(person, was.cost)
  }

  claim now.unpaid_by(after, before.people[at]) == was.unpaid_by(before, before.people[at])

  prove before.people[..at].sum(person => surplus_of(after, now.cost, person))
    == before.people[..at].sum(person => surplus_of(before, was.cost, person))
  prove refund_at(after, now.cost, at) == refund_at(before, was.cost, at)
}
