// What a cost's supplier is still due, or has to give back.
import ./cost { Cents, Cost }
import ./trip { Trip }

// `refunds` is by user id.
pub type Bill { pub readonly cost: Cost, pub readonly due: Cents, refunds: Map<Text, Cents> }

pub fn Bill.new(trip: Trip, cost: Cost) -> Bill {
  unpaid = trip.total_of(cost) - trip.sum_paid(cost.id)

  // Nobody knows whom the supplier will pay back, so this is a guess.
  var excess = max(-unpaid, 0), refunds = Map<Text, Cents>()
  for person in trip.people {
    if excess == 0 { continue }
    surplus = max(trip.paid_toward(cost.id, person).units - trip.sheet.share(person, cost), 0)
    refund = min(surplus, excess)
    refunds[person] = refund
    excess -= refund
  }

  Bill { cost, due: max(unpaid, 0), refunds }
}

pub fn Bill.refund_to(self, person: Str) -> Cents { @refunds.get(person) else 0 }
