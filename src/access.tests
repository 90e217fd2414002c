import calls { Edit }
import time
import server/access_test { Customer }
import server/scenarios { Reply, TestClient, anonymous, checkpoint }
import server/two_worlds
import ./cost { Booking }
import ./costs
import ./joining
import ./main { play }
import ./moving
import ./organizing
import ./payments
import ./requests
import ./reset
import ./scenes/money { awaited, paying_call, sending }
import ./scenes/party {
  Party, booked_by, cost_named, leave_at, party_of_three, party_without_bo, skip_days,
}
import ./scenes/samples { chalet, ski_week }
import ./scenes/users { joined, joined_as, mailed_code }
import ./suppliers

// This fails if a user can see or change what's another's. It finds each export by itself.
test "each route keeps users apart" with scenarios {
  set_time_limit(5m)
  access_test.run(play, set_up_users, [
    :shared("/_calls/account/join"),
    :shared("/_calls/reset/*"),
    :shared("/_calls/trips/time_zones"),
    :shared_input("POST /_calls/joining/invitation", "code"),
    :shared_input("POST /_calls/joining/join", "code"),
    :shared_input("POST /_calls/requests/ask", "code"),
  ])
}

// These play a scene twice, changing only a secret, and fail if any route then sends an outsider
// something different. The outsiders try every value in the scene, so they have the link too.
test "an outsider can't tell who is going, even with the link or a past on the trip"
    with scenarios {
  set_time_limit(5m)
  two_worlds.run(
    play,
    worlds => {
      (party, di, ed) = (party_of_three(), joined("di"), joined("ed"))
      outsiders = outsiders_to(party)
      _ = worlds.secretly_either(
        owner: party.ann,
        outsiders: outsiders,
        () => di.post_call(party.joining_call(di)),
        () => ed.post_call(party.joining_call(ed)),
      )
      pry(party, outsiders)
      pry_once_bo_has_left(party, outsiders)
    },
    except: ["POST /_calls/joining/join"],
  )
}

test "an outsider can't tell what others have paid, even with the link or a past on the trip"
    with scenarios {
  set_time_limit(5m)
  two_worlds.run(
    play,
    worlds => {
      party = party_of_three()
      outsiders = outsiders_to(party)
      paying = paying_call(party, "Chalet", party.id_of("bo"), 400)
      _ = worlds.secretly(owner: party.ann, outsiders: outsiders, () => {
        for member in [party.ann, party.bo] { member.send(sending(party, "bo", "ann", 10)) }
        party.ann.post_call(paying)
      })

      pry(party, outsiders)
      pry_once_bo_has_left(party, outsiders)
    },
    except: ["POST /_calls/joining/join"],
  )
}

test "nobody but the organizer can tell whose account has asked for a place" with scenarios {
  set_time_limit(10m)
  two_worlds.run(play, worlds => {
    (party, di, second) = (party_without_bo(), joined("di"), joined_as("bo2", "di"))
    outsiders = [copy party.bo, copy party.cy, joined("mal")]
    _ = worlds.secretly_either(
      owner: party.ann,
      outsiders: outsiders,
      () => ask_in_vain(party, di),
      () => ask_in_vain(party, second),
    )
    pry(party, outsiders)
  })
}

fn ask_in_vain(party: Party, guest: TestClient) -> Reply {
  party.ask(guest)
  party.ann.post_call(party.answering_call(guest, false))
}

// Cy is paid something, and then leaves for free, so he's to pay Ann back. Mal was never on the
// trip.
fn outsiders_to(party: Party) -> List<TestClient> {
  party.cy.send(sending(party, "ann", "cy", 25))
  leave_at(party, party.cy, 0)
  [party.cy, joined("mal"), anonymous()]
}

// With Bo in line, they can ask for his place too.
fn pry_once_bo_has_left(party: Party, outsiders: [TestClient]) {
  skip_days(2)
  party.come_or_go(party.bo)
  for outsider in outsiders {
    _ = outsider.post_call(Server.requests.ask(party.id, party.code))
  }
}

// Makes the calls whose arguments have to agree. An edit's refusal could confirm a guess.
fn pry(party: Party, outsiders: [TestClient]) {
  chalet_id = cost_named(party.ann, party.id, "Chalet").id
  guess = Server.suppliers.set_paid(party.id, chalet_id, party.id_of("bo"), Edit.of(400, 400))
  for outsider in outsiders {
    _ = outsider.post_call(Server.joining.invitation(party.id, party.code))
    _ = outsider.post_call(Server.organizing.change_plan(party.id, Edit.of(ski_week, ski_week)))
    _ = outsider.post_call(Server.requests.ask(party.id, party.code))
    _ = outsider.post_call(Server.moving.preview(party.id, ski_week.ends))
    _ = outsider.post_call(Server.moving.move(party.id, ski_week.ends))
    _ = outsider.post_call(guess)
    _ = outsider.post_call(sending(party, "cy", "ann", 1))
    for is_confirmed in [false, true] {
      _ = outsider.post_call(Server.payments.list(party.id, is_confirmed, 1))
    }

    _ = outsider.post_call(Server.reset.set_password(party.code, "a-password"))
  }

  // A reset signs its member out, so it's for a spare account.
  for number, outsider in outsiders {
    _ = joined("spare{number}")
    since = checkpoint()
    outsider.send(Server.reset.send_link("spare{number}@example.com"))
    outsider.send(
      Server.reset.set_password(mailed_code("spare{number}", since), "another-password")
    )
  }
}

// This is called for each of two users, on one server. If the test can't make an export work, it
// prints a line to add here, and a release waits for that.
fn set_up_users(name: Str) -> Customer {
  (user, signed_out) = (joined(name), joined("old-{name}"))
  expect signed_out.post("/_calls/sign_out", "").status() == 204
  (friend, leaver) = (joined("friend-{name}"), joined("leaver-{name}"))
  id = booked_by(user)
  party = Party(id, user, friend, leaver)
  leave_at(party, friend, 0)
  party.admit(friend)
  (user_id, friend_id) = (party.id_of(name), party.id_of(friend.name))
  user.send(Server.organizing.hand_over(id, friend_id))
  friend.send(Server.organizing.hand_over(id, user_id))

  // Someone is in line, and a guest has asked for their place.
  guest = joined("guest-{name}")
  user.send(Server.costs.add(id, Booking {
    ..chalet,
    last_day: time.Date { year: 2027, month: 2, day: 1 },
  }))

  leave_at(party, leaver, 300_00)
  party.clear_the_way(guest)

  _ = user.send(paying_call(party, "Van", friend_id, 20))

  // One payment is confirmed, one is canceled and one awaits the user.
  for _ in 0..3 {
    friend.send(Server.payments.record(id, friend_id, user_id, 5))
  }

  user.send(Server.payments.confirm(id, awaited(party, user)))
  user.send(Server.payments.cancel(id, awaited(party, user)))
  Customer {
    people: [user, friend, leaver, guest],
    refused: [(signed_out, "/_calls/account/my_name")],
  }
}
