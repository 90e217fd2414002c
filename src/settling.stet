// What someone is to pay or get, and the plan for settling up.
import server/backend { User }
import ./access
import ./books { Books }
import ./cost { Cents }
import ./roster { Roster }
import ./state { State }

// `title` is the cost's.
pub data Refund { title: Text, amount: Cents }

// `to_suppliers` is what the plan leaves them to pay suppliers. The rest of their balance is what
// they're to pay other people, or to get from them. `to_confirm` counts payments sent to them.
pub data Position { balance: Cents, to_suppliers: Cents, refunds: List<Refund>, to_confirm: Int }

pub fn position_of(books: Books, person: Str) -> Position {
  refunds = books.bills.filter(bill => bill.refund_to(person) != 0).map(bill => {
    Refund { title: bill.cost.booking.title, amount: bill.refund_to(person) }
  })

  Position {
    balance: books.balance_of(person),
    to_suppliers: books.collected_by(person),
    refunds,
    to_confirm: books.payments.count(payment => payment.awaits(person)),
  }
}

pub data Member { key id: Text, name: Text, is_me: Bool }
pub data PlanLine { sender: Member, receiver: Member, amount: Cents, may_record: Bool }

// `plan` is none while any old total remains. `members` are those to offer for a new payment.
pub data Summary { position: Position, plan: List<PlanLine>?, members: List<Member> }

// Someone who has gone gets only their own lines, and the people in those and in their payments.
export query summary(user: User, db: State, id: Text) -> Summary {
  // The page offers just those with whom they may record a payment.
  claim if succeeds and access.known_people(db, user.id, id) returns known {
    every person: Text {
      known.has(person) == result.members.any(member => member.id == person)
    }
  }

  trip = access.joined_trip(db, user.id, id)
  books = Books(trip, access.payments(db, user.id, id))
  roster = Roster(db, trip.people)
  var members = trip.people.map(person => {
    Member { id: person, name: roster.name_of(person), is_me: person == user.id }
  })

  var lines = List<PlanLine>()
  for line in books.plan() {
    (sender, receiver) = (members[line.sender], members[line.receiver])
    if not access.may_see(trip, user.id, sender.id, receiver.id) { continue }
    may_record = access.may_handle(trip, user.id, sender.id, receiver.id)
    lines.push(PlanLine { sender, receiver, amount: line.amount, may_record })
  }

  if not access.may(trip, user.id, :see) {
    named = books.named_to(user.id)
    prove if access.known_people(db, user.id, id) returns known { identical(known, named) }
    prove every person in trip.people { members.any(member => member.id == person) }
    members.retain(member => named.has(member.id))
  }

  plan = if books.have_plan() { some(lines) } else { none }
  Summary { position: position_of(books, user.id), plan, members }
}
