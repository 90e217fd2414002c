// Proves that the queries about a trip tell outsiders nothing. No code calls this.
// - It trusts sign-in to find the real user, and says nothing of timing.
// - It leaves out `trips.mine`, what a working link shows, the mutations other than recording a
//   payment, and most of what a leaver is told of their own money. See access.tests.
import calls { CallError }
import error
import time
import server/backend { Now, Tx, User }
import ./access
import ./cost { Amount }
import ./costs
import ./history
import ./joining
import ./leaving
import ./moving
import ./payments
import ./requests
import ./settling
import ./shares
import ./state { State }
import ./suppliers
import ./trips

// Every query that takes a trip's id, with its other parameters. Add a case for each new one.
pub type Query =
  | heading
  | costs
  | standing
  | outlook
  | payers
  | by_cost
  | bills
  | link_code
  | requests
  | history(before: Text?)
  | invitation(code: Text)
  | card
  | summary
  | payments(is_confirmed: Bool, page: Int)
  | preview(starts: time.Date)

pub type Reply =
  | heading(trips.Heading)
  | costs(List<costs.ListedCost>)
  | standing(leaving.Standing)
  | outlook(settling.Position?)
  | payers(List<shares.Payer>)
  | by_cost(List<shares.CostShares>)
  | bills(List<suppliers.ListedBill>)
  | link_code(Text)
  | requests(List<requests.ListedRequest>)
  | history(history.Page)
  | invitation(joining.Invitation)
  | card(trips.TripCard)
  | summary(settling.Summary)
  | payments(List<payments.ListedPayment>)
  | preview(moving.Preview)
  | refused(CallError)
  | failed(error.Error)

const has_left = calls.forbidden(access.has_left)

// Each refusal here is a constant, so it can't depend on anything that's saved.
pub fn reply_to(user: User, now: Now, db: State, id: Text, asked: Query) -> Reply fails nothing {
  spec saved = db.saved_trip(id)

  // Someone who never joined a trip is answered as if it didn't exist.
  claim if asked is not :invitation(_) and saved?.people.has(user.id) != true {
    result is :refused(reason) and reason == access.not_yours
  }

  // So is someone who doesn't give its link's code.
  claim if asked is :invitation(code) and saved?.link_code != code {
    result is :refused(reason) and reason == access.dead_link
  }

  // Someone who has left and owes nothing is told only that, unless they ask about their own money.
  claim if asked is not :invitation(_) | :card | :summary | :payments(_, _)
      and saved is some(trip)
      and trip.people.has(user.id)
      and not trip.sheet.has_place(user.id) {
    result is :refused(reason) and reason == has_left
  }

  // They're given no repayment but their own.
  claim if result is :summary(summary)
      and summary.plan is some(repayments)
      and saved?.sheet.has_place(user.id) != true {
    every repayment in repayments {
      repayment.sender.id == user.id or repayment.receiver.id == user.id
    }
  }

  // Only the organizer is shown requests, and each address is from a request for this trip.
  claim if result is :requests(listed) {
    every request in listed {
      saved?.organizer == user.id and db.saved_address(id, request.id) == request.address
    }
  }

  answer(user, now, db, id, asked) catch refusal {
    return match refusal {
      CallError(reason) => :refused(reason)
      error.Error(reason) => :failed(reason)
    }
  }
}

fn answer(user: User, now: Now, db: State, id: Text, asked: Query) -> Reply {
  match asked {
    :heading => :heading(trips.heading(user, now, db, id))
    :costs => :costs(costs.list(user, now, db, id))
    :standing => :standing(leaving.standing(user, now, db, id))
    :outlook => :outlook(leaving.outlook(user, now, db, id))
    :payers => :payers(shares.payers(user, db, id))
    :by_cost => :by_cost(shares.by_cost(user, now, db, id))
    :bills => :bills(suppliers.list(user, db, id))
    :link_code => :link_code(joining.link_code(user, db, id))
    :requests => :requests(requests.list(user, db, id))
    :history(before) => :history(history.newest(user, db, id, before))
    :invitation(code) => :invitation(joining.invitation(user, now, db, id, code))
    :card => :card(trips.card(user, now, db, id))
    :summary => :summary(settling.summary(user, db, id))
    :payments(is_confirmed, page) => :payments(payments.list(user, db, id, is_confirmed, page).rows)
    :preview(starts) => :preview(moving.preview(user, now, db, id, starts))
  }
}

// The user opens their page, and then records a payment to or from `other`. This returns the people
// whom the page offered, and any refusal.
pub fn try_recording(
  user: User,
  edit db: State,
  edit tx: Tx,
  id: Text,
  other: Text,
  is_sender: Bool,
  amount: Amount,
) -> (List<settling.Member>, CallError?) {
  require user.id == tx.user_id and other != user.id

  // Rule 23: someone who has gone gets one fixed refusal for anyone else, joined or not.
  claim if succeeds
      and (old db).saved_trip(id)?.sheet.has_place(user.id) == false
      and not result.0.any(member => member.id == other) {
    result.1 == access.never_joined and identical(db, old db)
  }

  offered = settling.summary(user, db, id).members
  (sender, receiver) = if is_sender { (copy user.id, other) } else { (other, copy user.id) }
  payments.record(edit db, edit tx, id, sender, receiver, amount) catch CallError(reason) {
    return (offered, some(reason))
  }

  (offered, none)
}
