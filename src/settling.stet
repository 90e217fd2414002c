// The query that tells someone what they're to pay or get, and who is to pay whom.
import server/backend { User }
import ./access
import ./books { Books }
import ./cost { Cents }
import ./roster { Roster }
import ./state { State }

// `title` is the cost's.
pub data Refund { title: Text, amount: Cents }

// Where someone's money stands. `to_suppliers` is what they're to pay suppliers, and the rest of
// their balance is what they're to pay other people, or to get from them. `to_confirm` counts
// payments sent to them.
pub data Position { balance: Cents, to_suppliers: Cents, refunds: List<Refund>, to_confirm: Int }

pub fn position_of(books: Books, person: Str) -> Position {
  refunds = books.bills.filter(bill => bill.refund_to(person) != 0).map(bill => {
    Refund { title: bill.cost.booking.title, amount: bill.refund_to(person) }
  })

  Position {
    balance: books.balance_of(person),
    to_suppliers: books.collected_by(person),
    refunds,
    to_confirm: books.payments.count(payment => payment.awaits(person)),
  }
}

pub data Member { key id: Text, name: Text, is_me: Bool }
pub data ListedRepayment { sender: Member, receiver: Member, amount: Cents, may_record: Bool }

// `plan` is the page's word for the repayments, and has nothing to do with a trip's `Plan`. It's
// none while any old total remains. `members` are those to offer for a new payment.
pub data Summary { position: Position, plan: List<ListedRepayment>?, members: List<Member> }

// Someone who has gone gets only their own repayments, and the people in those and in their
// payments.
export query summary(user: User, db: State, id: Text) -> Summary {
  // The page offers just those with whom they may record a payment.
  claim if succeeds
      and db.saved_trip(id) is some(saved)
      and access.known_people(db, id, saved, user.id, none) returns known {
    every person: Text {
      known.has(person) == result.members.any(member => member.id == person)
    }
  }

  trip = access.joined_trip(db, user.id, id)
  books = Books(trip, access.payments(db, user.id, id))
  roster = Roster(db, trip.people)
  var repayments = List<ListedRepayment>()
  for repayment in books.repayments() {
    (sender, receiver) = (trip.people[repayment.sender], trip.people[repayment.receiver])
    if not access.may_see(trip, user.id, sender, receiver) { continue }
    repayments.push(ListedRepayment {
      sender: Member(roster, sender, user),
      receiver: Member(roster, receiver, user),
      amount: repayment.amount,
      may_record: access.may_handle(trip, user.id, sender, receiver),
    })
  }

  known = access.known_people(db, id, trip, user.id, books)
  Summary {
    position: position_of(books, user.id),
    plan: if books.can_settle() { some(repayments) } else { none },
    members: known.map(person => Member(roster, person, user)),
  }
}

fn Member.new(roster: Roster, person: Str, reader: User) -> Member {
  Member { id: person, name: roster.name_of(person), is_me: person == reader.id }
}
