// What a cost's supplier is still due, or has to give back.
import ./cost { Cents, Cost }
import ./trip { Trip, are_distinct, counted_once, every_cost_is_covered }

// `refunds` is by user id.
pub type Bill { pub readonly cost: Cost, pub readonly due: Cents, refunds: Map<Text, Cents> }

pub fn Bill.new(trip: Trip, cost: Cost) -> Bill {
  claim identical(result.cost, cost)

  // Nobody is sent to collect more than they paid over their share, or while the supplier is due
  // any.
  claim every person: Text {
    0
      <= result.refund_to(person)
      <= (if result.due > 0 { 0 } else { surplus_of(trip, cost, person) })
  }

  claim result.due >= 0
  claim if trip.lists_everyone_once() { result.adds_up(trip) }

  unpaid = trip.total_of(cost) - trip.sum_paid(cost.id)

  // Nobody knows whom the supplier will pay back, so this is a guess.
  var excess = max(-unpaid, 0), refunds = Map<Text, Cents>()
  spec whole = excess
  for done, person in trip.people {
    invariant excess == max(whole - trip.people[..done].sum(it => surplus_of(trip, cost, it)), 0)
    invariant every other: Text {
      0 <= (refunds.get(other) else 0) <= min(whole, surplus_of(trip, cost, other))
    }

    invariant if are_distinct(trip.people) {
      trip.people[..done].sum(it => refunds.get(it) else 0) == whole - excess
        and every i in done..trip.people.size { not refunds.has(trip.people[i]) }
    }

    if excess == 0 { continue }
    surplus = max(trip.paid_toward(cost.id, person).units - trip.sheet.share(person, cost), 0)
    refund = min(surplus, excess)
    refunds[person] = refund
    excess -= refund
  }

  prove if trip.lists_everyone_once() {
    trip.people.sum(person => trip.sheet.share(person, cost)) == trip.total_of(cost)
  } by {
    every_cost_is_covered(trip, cost)
    if trip.lists_everyone_once() { people_hold_the_places(trip, cost, trip.sheet.places.size) }
  }

  bill = Bill { cost, due: max(unpaid, 0), refunds }
  proof sums_split(bill, trip, trip.people.size)
  bill
}

pub fn Bill.refund_to(self, person: Str) -> Cents { @refunds.get(person) else 0 }

// Once the refunds are left out, what people haven't paid of their shares is just what's due.
pub spec fn Bill.adds_up(self, trip: Trip) -> Bool {
  trip.people.sum(person => @unpaid_by(trip, person)) == @due
}

// Their share, less what counts as paid toward it.
pub spec fn Bill.unpaid_by(self, trip: Trip, person: Str) -> Int {
  trip.sheet.share(person, @cost) - trip.paid_toward(@cost.id, person).units + @refund_to(person)
}

spec fn surplus_of(trip: Trip, cost: Cost, person: Str) -> Int {
  max(trip.paid_toward(cost.id, person).units - trip.sheet.share(person, cost), 0)
}

// The first `count` places' shares come to the same, whether they're added up by place or by
// person.
proof fn people_hold_the_places(trip: Trip, cost: Cost, count: Size) {
  require trip.lists_everyone_once() and count <= trip.sheet.places.size

  spec places = trip.sheet.places[..count]
  claim places.sum(place => trip.sheet.share(place.person, cost)) == trip.people.sum(person => {
    if places.any(place => place.person == person) { trip.sheet.share(person, cost) } else { 0 }
  })

  if count > 0 {
    spec last = places[count - 1].person
    people_hold_the_places(trip, cost, count - 1)
    counted_once(trip.people, last, trip.sheet.share(last, cost))
  }
}

// The second claim is why the surpluses always cover an excess.
proof fn sums_split(bill: Bill, trip: Trip, count: Size) {
  require count <= trip.people.size

  spec people = trip.people[..count]
  spec unpaid = people.sum(person => trip.sheet.share(person, bill.cost))
    - people.sum(person => trip.paid_toward(bill.cost.id, person).units)
  claim people.sum(person => bill.unpaid_by(trip, person))
    == unpaid + people.sum(person => bill.refunds.get(person) else 0)
  claim people.sum(person => surplus_of(trip, bill.cost, person)) >= -unpaid

  if count > 0 { sums_split(bill, trip, count - 1) }
}
