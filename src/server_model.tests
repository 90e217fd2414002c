// Plays generated histories on the real server and on the plain model. A server that refused
// everything would keep every rule, so this also expects each fair request to be accepted.
import calls { Seen }
import server/scenarios { TestClient }
import ./account { joined }
import ./cost { Booking }
import ./costs { cost_named }
import ./joining { Terms, skip_days }
import ./leaving { Hold, Quote, Standing }
import ./main { play }
import ./model { Deal, Friend, Model, Step, opening }
import ./requests
import ./shares
import ./sheet { Rise, booked, march }
import ./trips { planned_by }

type Steps = List<Step> where it.size <= 14

data Group { id: Text, code: Text, ann: TestClient, friends: List<TestClient> }

// Every figure that's confirmed comes from the models, and none from the server.
fn Group.send(self, step: Step, before: Model, after: Model) {
  match step {
    :come_or_go(friend) if before.going.has(friend.name) => {
      price = before.price(friend.name, before.day)
      @friends[Int(friend)].send(Server.leaving.leave(@id, Seen.of(price)))
    }
    :come_or_go(friend) => {
      is_own_place = before.queue.has(friend.name)
      terms = Terms {
        total: after.owed(friend.name),
        locked: after.price(friend.name, after.day),
        releases: if is_own_place { none } else { before.queue.first() },
        is_own_place,
      }

      if terms.releases is not none {
        @friends[Int(friend)].send(Server.requests.ask(@id, @code))
        @ann.send(Server.requests.answer(@id, @ann.send(Server.requests.list(@id))[0].id, true))
      }

      @friends[Int(friend)].send(Server.joining.join(@id, @code, Seen.of(terms)))
    }
    :book(slot, deal) if before.costs.has("{slot}") => @rebook(slot, deal)
    :book(slot, deal) => @ann.send(Server.costs.add(@id, booking_of(slot, deal)))
    :reprice(slot, amount) => if before.costs.get("{slot}") is some(cost) {
      @rebook(slot, Deal { ..cost.deal, amount })
    }
    :remove(slot) => if before.costs.has("{slot}") {
      @ann.send(Server.costs.remove(@id, Seen.of(cost_named(@ann, @id, "{slot}"))))
    }
    :next_day => skip_days(after.day - before.day)
  }
}

fn Group.rebook(self, slot: Int, deal: Deal) { costs.rebook(@ann, @id, booking_of(slot, deal)) }

fn booking_of(slot: Int, deal: Deal) -> Booking {
  booked("{slot}", deal.amount, deal.last_day, deal.pricing).booking
}

fn standing_in(model: Model, person: Str) -> Standing {
  if model.queue.find(person) is some(ahead) {
    return :waiting(Hold { owes: model.owed(person), turn: ahead + 1 })
  }

  if not model.going.has(person) { return :former }
  :going(Quote {
    share: model.owed(person),
    price: model.price(person, model.day),
    rises: model.rises(person).map(((day, price)) => Rise { after: march(day), price }),
    may_leave: true,
  })
}

fn Group.expect_same(self, model: Model) {
  payers = @ann.send(Server.shares.payers(@id))
  names = payers.map(payer => payer.name)
  expect names[..model.going.size].sorted() == model.going.sorted()
  expect names[model.going.size..] == model.queue
  for payer in payers { expect payer.owes == model.owed(payer.name) }

  grid = @ann.send(Server.shares.by_cost(@id))
  expect grid.map(row => row.title).sorted() == model.costs.keys().sorted()
  for row in grid {
    for payer in payers {
      shown = row.shares.sum(share => if share.person == payer.id { share.amount } else { 0 })
      expect shown == model.share(payer.name, row.title)
    }
  }

  for friend in Friend.all {
    cards = @friends[Int(friend)].send(Server.trips.mine())
    expect (cards.first()?.standing else :former) == standing_in(model, friend.name)
  }
}

test "the server agrees with the model, and refuses just what it does" (steps: Steps)
    with scenarios {
  play(() => {
    ann = joined("ann")
    id = planned_by(ann)
    code = ann.send(Server.joining.link_code(id))
    group = Group { id, code, ann, friends: Friend.all.map(friend => joined(friend.name)) }
    var model = Model {}
    skip_days(model.day - 1)  // A scene starts on March 1.
    for step in opening + steps {
      before = copy model
      if model.play(step) != :locked_in {
        group.send(step, before, model)
      } else {
        expect group.send(step, before, model) fails e and e.message.contains("is locked in")
      }

      group.expect_same(model)
    }
  })
}
