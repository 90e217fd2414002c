import calls { Seen }
import server/access_test { Customer }
import server/scenarios { anonymous }
import server/two_worlds
import ./account { joined }
import ./costs { booked_by }
import ./joining { party_of_three }
import ./leaving
import ./main { play }
import ./organizing
import ./shares

// This fails if a user can see or change what's another's. It finds each export by itself.
test "each route keeps users apart" with scenarios {
  set_time_limit(5m)
  access_test.run(play, set_up_users, [
    :shared("/_calls/account/join"),
    :shared("/_calls/reset/*"),
    :shared("/_calls/trips/time_zones"),
    :shared_input("POST /_calls/joining/invitation", "code"),
    :shared_input("POST /_calls/joining/join", "code"),
  ])
}

// This plays a scene twice, changing only a secret, and fails if any route then sends an outsider
// something different. The outsiders try every value in the scene, so they have the link too.
test "an outsider can't tell who is going, even with the link" with scenarios {
  set_time_limit(5m)
  two_worlds.run(
    play,
    worlds => {
      (party, di, ed, mal) = (party_of_three(), joined("di"), joined("ed"), joined("mal"))
      _ = worlds.secretly_either(
        owner: party.ann,
        outsiders: [mal, anonymous()],
        () => di.post_call(party.joining_call(di)),
        () => ed.post_call(party.joining_call(ed)),
      )
      _ = mal.send(Server.joining.invitation(party.id, party.code))
    },
    except: ["POST /_calls/joining/join"],
  )
}

// This is called for each of two users, on one server. If the test can't make an export work, it
// prints a line to add here, and a release waits for that.
fn set_up_users(name: Str) -> Customer {
  (user, signed_out) = (joined(name), joined("old-{name}"))
  expect signed_out.post("/_calls/sign_out", "").status() == 204
  (friend, id) = (joined("friend-{name}"), booked_by(user))
  code = user.send(Server.joining.link_code(id))
  :open(offer) = friend.send(Server.joining.invitation(id, code)).entry else panic("it isn't open")
  friend.send(Server.joining.join(id, code, Seen.of(offer.terms)))
  friend.send(Server.leaving.leave(id, Seen.of(0)))
  friend.send(Server.joining.join(id, code, Seen.of(offer.terms)))
  payers = user.send(Server.shares.payers(id))
  user.send(Server.organizing.hand_over(id, payers[1].id))
  friend.send(Server.organizing.hand_over(id, payers[0].id))
  Customer { people: [user, friend], refused: [(signed_out, "/_calls/account/my_name")] }
}
