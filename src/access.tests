import server/access_test { Customer }
import server/scenarios { anonymous }
import server/two_worlds
import ./account { joined }
import ./main { play }
import ./trip { Plan }
import ./trips { ski_week }
import ./reset

// This fails if a user can see or change what's another's. It finds each export by itself.
test "each route keeps users apart" with scenarios {
  set_time_limit(5m)
  access_test.run(play, set_up_users, [
    :shared("/_calls/account/join"), :shared("/_calls/reset/*"),
    :shared("/_calls/trips/time_zones"),
  ])
}

// This plays a scene twice, changing only a secret, and fails if any route then sends an outsider
// something different.
test "an outsider can't tell what a trip is" with scenarios {
  set_time_limit(5m)
  two_worlds.run(play, worlds => {
    (ann, bo) = (joined("ann"), joined("bo"))
    _ = worlds.secretly_either(
      owner: ann,
      outsiders: [bo, anonymous()],
      () => ann.post_call(Server.trips.create(ski_week, "UTC", :usd)),
      () => ann.post_call(Server.trips.create(Plan { ..ski_week, name: "Hen party" }, "UTC", :usd)),
    )
    for outsider in [bo, anonymous()] {
      _ = outsider.post_call(Server.reset.set_password("a-guess", "a-password"))
    }
  })
}

// This is called for each of two users, on one server. If the test can't make an export work, it
// prints a line to add here, and a release waits for that.
fn set_up_users(name: Str) -> Customer {
  (user, signed_out) = (joined(name), joined("old-{name}"))
  expect signed_out.post("/_calls/sign_out", "").status() == 204
  Customer { people: [user], refused: [(signed_out, "/_calls/account/my_name")] }
}
