// What people have paid each cost's supplier, which the organizer records.
import calls { Edit }
import fields
import server/backend { Tx, User }
import ./access
import ./bill { Bill }
import ./cost { Cents }
import ./costs
import ./roster { Roster }
import ./state { State }
import ./trip { Paid }

// `refund` is the part of `paid` that they have to collect.
pub data Outlay { key person: Text, name: Text, paid: Paid, refund: Cents }

// `id` is the cost's, and `outlays` has just the people who have paid something.
pub data ListedBill { key id: Text, title: Text, total: Cents, due: Cents, outlays: List<Outlay> }
pub ListedBill is fields.Fields

export query list(user: User, db: State, id: Text) -> List<ListedBill> {
  trip = access.trip(db, user.id, id, :see)
  roster = Roster(db, trip.people)
  trip.sheet.costs_by_last_day().map(cost => {
    bill = Bill(trip, cost)
    var outlays = List<Outlay>()
    for person in trip.people {
      paid = trip.paid_toward(cost.id, person)
      if paid == 0 { continue }
      outlays.push(Outlay {
        person,
        name: roster.name_of(person),
        paid,
        refund: bill.refund_to(person),
      })
    }

    total = trip.total_of(cost)
    ListedBill { id: cost.id, title: cost.booking.title, total, due: bill.due, outlays }
  })
}

// This sets all that they've paid toward the cost, so lowering it records a refund.
export mutation set_paid(
  edit db: State,
  edit tx: Tx,
  id: Text,
  cost_id: Text,
  person: Text,
  edited: Edit<Paid>,
) -> Paid {
  claim if succeeds { identical(db, old db) or db.is_fair_save(old db, id, tx) }

  // The figure that it returns is the one saved. No other changes, and nor does anyone's share,
  // price of leaving or turn in line.
  claim if succeeds {
    db.saved_trip(id) is some(saved)
      and (old db).saved_trip(id) is some(before)
      and identical(saved.sheet, before.sheet)
      and every any_cost: Text {
        every anyone: Text {
          saved.paid_toward(any_cost, anyone)
            == if any_cost == cost_id and anyone == person {
              result
            } else {
              before.paid_toward(any_cost, anyone)
            }
        }
      }
  }

  var trip = access.trip(db, tx.user_id, id, :manage)
  cost = copy trip.sheet.costs[costs.index_of(trip, cost_id)]
  if not trip.people.has(person) { fail access.never_joined }

  was = trip.paid_toward(cost_id, person)
  paid = edited.over(was)
  if paid == was { return paid }

  trip.supplier_figures.get_or_insert(cost_id, Map())[person] = paid
  if paid > was and trip.sum_paid(cost_id) > trip.total_of(cost) {
    fail calls.invalid("That would take what's been paid past this cost's total.")
  }

  name = Roster(db, trip.people).name_of(person)
  db.save(edit tx, id, trip, :paid_supplier(name, cost.booking.title, was.units, paid.units))
  paid
}
