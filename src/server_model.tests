// Plays generated histories on the real server and on the plain model. A server that refused
// everything would keep every rule, so this also expects each fair request to be accepted.
import calls { Edit, Seen }
import server/scenarios { TestClient }
import ./cost { Booking, Money }
import ./costs
import ./joining { Terms }
import ./leaving { Hold, Quote, Standing }
import ./main { play }
import ./model { Deal, Friend, Model, RequestStep, Step, opening }
import ./money_model { Cash, Dealing, Purse }
import ./moving
import ./organizing
import ./payments
import ./requests
import ./scenes/party { cost_named, planned_by, rebook, skip_days }
import ./scenes/samples { booked, march }
import ./scenes/users { joined }
import ./settling
import ./shares
import ./sheet { Rise }
import ./suppliers
import ./trips

type Steps = List<Step> where it.size <= 14

data Group { id: Text, code: Text, ann: TestClient, friends: List<TestClient> }

// Every figure that's confirmed comes from the models, and none from the server.
fn Group.send(self, step: Step, before: Model, after: Model) {
  match step {
    :come_or_go(friend) if before.going.has(friend.name) => {
      price = before.price(friend.name, before.day)
      @friends[Int(friend)].send(Server.leaving.leave(@id, Seen.of(price)))
    }
    :come_or_go(friend) => {
      is_own_place = before.queue.has(friend.name)
      terms = Terms {
        total: after.owed(friend.name),
        locked: after.price(friend.name, after.day),
        releases: if is_own_place { none } else { before.queue.first() },
        is_own_place,
      }

      @friends[Int(friend)].send(Server.joining.join(@id, @code, Seen.of(terms)))
    }
    :book(slot, amount, last_day, pricing) => {
      deal = Deal { amount, last_day, pricing }
      if before.costs.has("{slot}") {
        @rebook(slot, deal)
      } else {
        @ann.send(Server.costs.add(@id, booking_of(slot, deal)))
      }
    }
    :reprice(slot, amount) => if before.costs.get("{slot}") is some(cost) {
      @rebook(slot, Deal { ..cost.deal, amount })
    }
    :remove(slot) => if before.costs.has("{slot}") {
      @ann.send(Server.costs.remove(@id, Seen.of(cost_named(@ann, @id, "{slot}"))))
    }
    :move_trip(starts) => @ann.send(Server.moving.move(@id, march(starts)))
    :next_day => skip_days(after.day - before.day)
  }
}

fn Group.send_request_step(edit self, step: RequestStep, before: Model) {
  match step {
    :ask(friend) => @friends[Int(friend)].send(Server.requests.ask(@id, @code))
    :answer(friend, is_approved) => {
      listed = @ann.send(Server.requests.list(@id))
      guest = listed.first_where(request => request.name == friend.name)?.id else "nobody"
      @ann.send(Server.requests.answer(@id, guest, is_approved))
    }
    :press(friend) => {
      // They send the right terms, so only a lack of approval can stop them.
      var if_let_in = copy before
      _ = if_let_in.play(:come_or_go(friend))
      @send(:come_or_go(friend), before, if_let_in)
    }
    :replace_link => {
      @ann.send(Server.organizing.replace_link(@id))
      @code = @ann.send(Server.joining.link_code(@id))
    }
  }
}

fn Group.rebook(self, slot: Int, deal: Deal) { rebook(@ann, @id, booking_of(slot, deal)) }

fn booking_of(slot: Int, deal: Deal) -> Booking {
  booked("{slot}", deal.amount, deal.last_day, deal.pricing).booking
}

fn standing_in(model: Model, person: Str) -> Standing {
  if model.queue.find(person) is some(ahead) {
    return :waiting(Hold { owes: model.owed(person), turn: ahead + 1 })
  }

  if not model.going.has(person) { return :former }
  :going(Quote {
    share: model.owed(person),
    price: model.price(person, model.day),
    rises: model.rises(person).map(((day, price)) => Rise { after: march(day), price }),
    may_leave: true,
  })
}

fn Group.expect_same(self, model: Model) {
  // Anyone who is only listed for their money is left to `expect_same_money`.
  payers = @ann.send(Server.shares.payers(@id)).filter(payer => {
    payer.role != :former or (payer.paid == 0 and payer.refunds == 0)
  })

  names = payers.map(payer => payer.name)
  expect names[..model.going.size].sorted() == model.going.sorted()
  expect names[model.going.size..] == model.queue
  for payer in payers { expect payer.owes == model.owed(payer.name) }

  plan = @ann.send(Server.trips.heading(@id)).plan
  expect (plan.starts, plan.ends) == (march(model.starts), march(model.starts + 7))
  for row in @ann.send(Server.costs.list(@id)) {
    booking = row.cost.booking
    expect model.costs.get(booking.title)?.deal.last_day == Int(booking.last_day.day)
  }

  grid = @ann.send(Server.shares.by_cost(@id))
  expect grid.map(row => row.title).sorted() == model.costs.keys().sorted()
  for row in grid {
    for payer in payers {
      shown = row.shares.sum(share => if share.person == payer.id { share.amount } else { 0 })
      expect shown == model.share(payer.name, row.title)
    }
  }

  for friend in Friend.all {
    cards = @friends[Int(friend)].send(Server.trips.mine())
    expect (cards.first()?.standing else :former) == standing_in(model, friend.name)
    invitation = @friends[Int(friend)].send(Server.joining.invitation(@id, @code))
    expect invitation.request == model.requests.get(friend.name)
    expect invitation.needs_approval == model.is_kept_out(friend.name)
  }

  expect @ann.send(Server.requests.list(@id)).map(it => Text("{it.address} {it.status.name}"))
    == model.requests.map((guest, status) => Text("{guest}@example.com {status.name}"))
  expect @ann.send(Server.trips.mine())[0].requests_to_answer
    == model.requests.count((_, status) => status is :unanswered)
}

fn new_group(model: Model) -> Group {
  ann = joined("ann")
  id = planned_by(ann)
  code = ann.send(Server.joining.link_code(id))
  group = Group { id, code, ann, friends: Friend.all.map(friend => joined(friend.name)) }
  skip_days(model.day - 1)  // A scene starts on March 1.
  group
}

// Anyone who needs Ann's approval gets it first.
fn Group.take_step(edit self, edit model: Model, step: Step) {
  if step is :come_or_go(friend) and model.is_kept_out(friend.name) {
    @attempt(edit model, :ask(friend))
    @attempt(edit model, :answer(friend, true))
  }

  before = copy model
  match model.play(step) {
    :locked_in => expect @send(step, before, model) fails e and e.message.contains("is locked in")
    :would_lock => expect @send(step, before, model) fails e and e.message.contains("would lock")
    :done | :no_such_cost => @send(step, before, model)
  }

  @expect_same(model)
}

fn Group.attempt(edit self, edit model: Model, step: RequestStep) {
  before = copy model
  if model.attempt(step) {
    @send_request_step(step, before)
  } else {
    expect @send_request_step(step, before) fails e and e.message.contains(match step {
      :ask(_) => "no need to ask"
      :answer(_, _) => "That request is gone."
      else => "organizer's approval"
    })
  }

  @expect_same(model)
}

test "the server agrees with the model, and refuses just what it does" (steps: Steps)
    with scenarios {
  play(() => {
    var model = Model {}, group = new_group(model)
    for step in opening + steps { group.take_step(edit model, step) }
  })
}

type RequestSteps = List<RequestStep> where 10 <= it.size <= 20

// Generated steps follow these, so that they start with two in line and two requests.
const first_request_steps: List<RequestStep> = [
  :press(:bo), :ask(:flo), :ask(:ed), :answer(:ed, true),
]

test "the server agrees with the model on who may ask, and who may join" (steps: RequestSteps)
    with scenarios {
  play(() => {
    var model = Model {}, group = new_group(model)
    for step in opening { group.take_step(edit model, step) }
    for step in first_request_steps + steps { group.attempt(edit model, step) }
  })
}

// ## Payments

fn Group.client(self, name: Str) -> TestClient {
  @friends.first_where(friend => friend.name == name) else @ann
}

fn Group.id_of(self, name: Str) -> Text {
  members = @ann.send(Server.settling.summary(@id)).members
  members.first_where(member => member.name == name)?.id else "nobody"
}

fn Group.send_dealing(self, dealing: Dealing, before: Purse) {
  // An id sorts after earlier ones.
  unconfirmed = @ann.send(Server.payments.list(@id, false, 1)).rows.map(row => row.id)
  oldest = unconfirmed.min() else "none"
  match dealing {
    :pay_supplier(slot, person, figure) => {
      bills = @ann.send(Server.suppliers.list(@id))
      cost_id = bills.first_where(bill => bill.title == "{slot}")?.id else "none"
      was = Money.units(before.figure("{slot}", person.name))
      _ = @ann.send(
        Server.suppliers.set_paid(
          @id,
          cost_id,
          @id_of(person.name),
          Edit.of(was, Money.units(figure)),
        )
      )
    }
    :record(by, sender, receiver, amount) => {
      (from, to) = (@id_of(sender.name), @id_of(receiver.name))
      @client(by.name).send(Server.payments.record(@id, from, to, Money.units(amount)))
    }
    :confirm(by) => @client(by.name).send(Server.payments.confirm(@id, oldest))
    :cancel(by) => @client(by.name).send(Server.payments.cancel(@id, oldest))
  }
}

fn Group.expect_same_money(self, model: Model, purse: Purse) {
  expect @ann.send(Server.suppliers.list(@id)).sum(bill => bill.due) == purse.due(model)
  payers = @ann.send(Server.shares.payers(@id))
  for name in purse.people {
    figures = (purse.balance(model, name), purse.refunds(model, name))
    has_place = model.going.has(name) or model.queue.has(name)
    expect payers.first_where(it => it.name == name).map(it => (it.balance, it.refunds))
      == if has_place or figures != (0, 0) { some(figures) } else { none }

    summary = @client(name).send(Server.settling.summary(@id))
    expect (summary.position.balance, summary.position.refunds.sum(it => it.amount)) == figures
    expect summary.position.to_confirm == purse.unconfirmed.count(cash => cash.receiver == name)
    expect summary.members.map(it => it.name)
      == purse.people.filter(other => purse.knows_of(model, name, other))
    repayments = summary.plan else panic("there are no old totals")
    expect repayments.map(it => Cash {
      sender: it.sender.name,
      receiver: it.receiver.name,
      amount: it.amount,
    })
      == purse.repayments(model).filter(it => has_place or it.sender == name or it.receiver == name)
  }
}

// Each round is a dealing, and then perhaps a change to the sheet.
type Rounds = List<(Dealing, Step?)> where 6 <= it.size <= 14

// Generated rounds follow these, so that they start with refunds and an unconfirmed payment.
const first_rounds: List<(Dealing, Step?)> = [
  (:pay_supplier(0, :cy, 60_00), none),
  (:pay_supplier(0, :bo, 40_03), some(:reprice(0, 70.01))),
  (:record(:di, :di, :cy, 10_00), none),
]

test "the server agrees with the model on payments, refunds and the plan" (rounds: Rounds)
    with scenarios {
  set_time_limit(2m)
  play(() => {
    var model = Model {}, group = new_group(model)
    for step in opening { group.take_step(edit model, step) }
    var purse = Purse { people: ["ann", "bo", "cy", "di"] }
    for (dealing, change) in first_rounds + rounds {
      before = copy purse
      if purse.attempt(model, dealing) {
        group.send_dealing(dealing, before)
      } else {
        expect group.send_dealing(dealing, before) fails e
          and e.kind is :invalid | :forbidden | :not_found
      }

      match change {
        none => group.expect_same(model)
        some(:remove(slot)) if purse.people.any(name => purse.figure("{slot}", name) > 0) => {
          expect group.send(:remove(slot), model, model) fails e
            and e.message.contains("paid toward")
        }
        some(step) => group.take_step(edit model, step)
      }

      purse.people += model.going.filter(name => not purse.people.has(name))
      group.expect_same_money(model, purse)
    }
  })
}
