// What's been paid to a cost's supplier, and what the supplier is due or has to give back.
import ./cost { Cents, Cost }
import ./trip { Trip }

// `paid` and `refunds` have a figure for each of the trip's people, in order of first joining.
pub data Bill { cost: Cost, due: Cents, paid: List<Cents>, refunds: List<Cents> }

pub fn Bill.new(trip: Trip, cost: Cost) -> Bill {
  paid = trip.people.map(person => trip.paid_toward(cost.id, person).units)
  unpaid = trip.total_of(cost) - paid.sum()

  // Nobody knows whom the supplier will pay back, so this is a guess.
  var excess = max(-unpaid, 0), refunds = List<Cents>()
  for i, person in trip.people {
    // A share is slow to work out, and most costs have no excess.
    surplus = if excess == 0 { 0 } else { max(paid[i] - trip.sheet.share(person, cost), 0) }
    refund = min(surplus, excess)
    refunds.push(refund)
    excess -= refund
  }

  Bill { cost, due: max(unpaid, 0), paid, refunds }
}
