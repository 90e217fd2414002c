// These tests break each rule in `State.rules` on purpose. The mutations never do, so nothing else
// would notice if a rule were weakened or removed.
import ./cost { Booking }
import ./payment { Stage }
import ./request { Status }
import ./scenes/samples { march, sample_trip }
import ./sheet { Place, forge_cost, forge_places, sheet_of }
import ./trip { Paid }

fn pay(edit trip: Trip, cost_id: Str, person: Str, paid: Paid) {
  trip.supplier_figures.get_or_insert(cost_id, Map())[person] = paid
}

fn trip_for_one() -> Trip {
  Trip {
    ..sample_trip(),
    people: ["ann"],
    sheet: sheet_of(["ann"], []),
    supplier_figures: Map(),
    old_totals: Map(),
  }
}

// This sorts before any new id.
const first_event: (Text, Text) = ("ski", "0")

fn request_with(status: Status) -> Request {
  Request { order: "0", address: Private("ski", "guest@example.com"), status }
}

// Bo pays Di.
fn payment_at(stage: Stage, id: Str) -> Payment {
  Payment { id, sender: "bo", receiver: "di", amount: 5, recorder: "bo", day: march(8), stage }
}

// Returns the name of the first rule that this edit breaks, or "" if it breaks none.
fn broken_by(user_id: Str, make_edit: fn(edit State, edit saved_state.Tx)) -> Text {
  var before = State {}
  before.names.insert("cy", "Cy")
  before.trips.insert("ski", Private("ski", sample_trip()))
  before.trips.insert("spa", Private("spa", trip_for_one()))
  before.requests.insert(("ski", "ed"), request_with(:approved))
  before.requests.insert(("ski", "flo"), request_with(:unanswered))
  before.requests.insert(("ski", "gus"), request_with(:declined))
  for stage in Stage.all {
    before.payments.insert(("ski", stage.name), Private("ski", payment_at(stage, stage.name)))
  }

  before.events.insert(first_event, Private("ski", Event {
    day: march(1),
    actor: "ann",
    deed: :planned,
  }))

  var after = copy before, tx = saved_state.fake_tx(user_id, march(8).start_of_day())
  make_edit(edit after, edit tx)
  saved_state.run_rules(before, after, edit tx)
  if tx.broken_rule is some(rule) { "{rule.text()}" } else { "" }
}

fn broken_in_trip(user_id: Str, make_edit: fn(edit Trip)) -> Text {
  var trip = sample_trip()
  make_edit(edit trip)
  broken_by(user_id, (db, tx) => {
    if trip.sheet.is_going(user_id) { db.requests.remove(("ski", user_id)) }
    if trip.link_code != sample_trip().link_code { _ = db.requests.remove_range(:under("ski")) }
    db.save(edit tx, "ski", trip, :planned)
  })
}

fn broken_in_places(user_id: Str, forge: fn(edit List<Place>)) -> Text {
  broken_in_trip(user_id, trip => {
    forge_places(edit trip.sheet, forge)
    if not trip.people.has(user_id) { trip.people.push(user_id) }
  })
}

fn broken_in_cost(user_id: Str, at: Size, forge: fn(edit Booking)) -> Text {
  broken_in_trip(user_id, trip => forge_cost(edit trip.sheet, at, forge))
}

test "nobody can set someone else's name" {
  expect broken_by("ann", (db, _) => db.names.put("ann", "Ann")) == ""
  expect broken_by("bo", (db, _) => db.names.put("ann", "Ann"))
    == "nobody can set someone else's name"
}

test "an account's name never changes" {
  rule = "an account's name never changes"
  expect broken_by("cy", (db, _) => db.names.put("cy", "Bo")) == rule
  expect broken_by("cy", (db, _) => db.names.remove("cy")) == rule
}

fn broken_in_new_trip(user_id: Str, make_edit: fn(edit Trip)) -> Text {
  var trip = trip_for_one()
  make_edit(edit trip)
  broken_by(user_id, (db, tx) => db.add(edit tx, "new", trip))
}

test "a new trip has nobody on it but whoever planned it" {
  rule = "a new trip has nobody on it but whoever planned it"
  expect broken_in_new_trip("ann", _ => {}) == ""
  expect broken_in_new_trip("bo", trip => trip.people = ["bo"]) == rule
  expect broken_in_new_trip("ann", trip => { _ = trip.sheet.join("bo") }) == rule
  expect broken_in_new_trip("ann", trip => trip.people.push("bo")) == rule
  expect broken_in_new_trip("ann", trip => trip.old_totals["bo"] = 5) == rule
  expect broken_in_new_trip("ann", trip => pay(edit trip, "Van", "bo", 5)) == rule
  expect broken_by("ann", (db, _) => db.trips.insert("new", Private("ski", trip_for_one()))) == rule
}

test "a trip lists just the people who have joined it" {
  rule = "a trip lists just the people who have joined it"
  expect broken_in_trip("ann", trip => trip.people.push("mal")) == rule
  expect broken_in_trip("mal", trip => trip.people.push("mal")) == rule
  expect broken_in_trip("ann", trip => trip.people.retain(person => person != "bo")) == rule
  expect broken_in_trip("ed", trip => { _ = trip.sheet.join("ed") }) == rule
}

test "only the organizer changes a trip or its costs" {
  (user, rule) = each(("ann", ""), ("di", "only the organizer changes a trip or its costs"))
  expect broken_in_trip(user, trip => trip.plan.name = "Spa week") == rule
  expect broken_in_trip(user, trip => trip.link_code = "another") == rule
  expect broken_in_trip(user, trip => trip.old_totals = Map()) == rule
  expect broken_in_trip(user, trip => pay(edit trip, "Van", "di", 100)) == rule
  expect broken_in_trip(user, trip => trip.organizer = "di") == rule
  expect broken_in_cost(user, 1, booking => booking.amount = 400) == rule
  expect broken_in_trip(user, trip => trip.sheet.remove_cost("Chalet")) == rule
}

test "a trip's time zone and currency never change" {
  rule = "a trip's time zone and currency never change"
  expect broken_in_trip("ann", trip => trip.zone = "Asia/Tokyo") == rule
  expect broken_in_trip("ann", trip => trip.currency = :gbp) == rule
}

test "a cost that's locked in isn't raised or moved" {
  rule = "a cost that's locked in isn't raised or moved"
  expect broken_in_cost("ann", 0, booking => booking.amount = 900.03) == rule
  expect broken_in_cost("ann", 0, booking => booking.pricing = :per_person) == rule
  expect broken_in_cost("ann", 0, booking => booking.last_day = march(9)) == rule
  expect broken_in_cost("ann", 0, booking => booking.amount = 800) == ""
}

test "nobody joins or leaves for someone else" {
  rule = "nobody joins or leaves for someone else"
  expect broken_in_trip("ann", trip => { _ = trip.sheet.join("ed") }) == rule
  expect broken_in_trip("ann", trip => trip.sheet.leave("di", march(8))) == rule
  expect broken_in_trip("di", trip => trip.sheet.leave("di", march(8))) == ""
}

test "one newcomer releases one person, earliest departure first" {
  rule = "one newcomer releases one person, earliest departure first"
  (cys, bos, ed) = (1, 2, Place { person: "ed" })
  expect broken_in_places("ed", places => places[bos] = ed) == ""
  expect broken_in_places("ed", places => places[cys] = ed) == rule
  expect broken_in_places("ed", places => places.push(ed)) == rule
  expect broken_in_places("bo", places => { _ = places.remove(bos) }) == rule
  releasing_both = broken_in_places("ed", places => {
    places[bos] = ed
    _ = places.remove(cys)
  })

  expect releasing_both == rule
}

test "only a newcomer who has been approved releases anyone" {
  guest = each("flo", "gus", "mal")
  expect broken_in_places(guest, places => places[2] = Place { person: guest })
    == "only a newcomer who has been approved releases anyone"
}

fn broken_by_request(user_id: Str, guest: Str, request: Request) -> Text {
  broken_by(user_id, (db, _) => db.requests.put(("ski", guest), request))
}

test "only its guest makes a request, and only the organizer answers or clears it" {
  rule = "only its guest makes a request, and only the organizer answers or clears it"
  (unanswered, approved) = (request_with(:unanswered), request_with(:approved))
  expect broken_by_request("mal", "mal", unanswered) == ""
  expect broken_by_request("mal", "mal", approved) == rule
  expect broken_by_request("ann", "mal", unanswered) == rule
  expect broken_by_request("ann", "gus", approved) == ""
  expect broken_by_request(each("bo", "di", "gus"), "gus", approved) == rule
  expect broken_by_request("ann", "gus", Request { ..approved, address: Private("ski", "another") })
    == rule
  expect broken_by("gus", (db, _) => db.requests.remove(("ski", "gus"))) == rule
  expect broken_by("mal", (db, _) => db.requests.put(("no trip", "mal"), unanswered)) == rule
}

test "a request goes with its link, or when its guest joins" {
  rule = "a request goes with its link, or when its guest joins"
  relinked = Trip { ..sample_trip(), link_code: "another" }
  expect broken_by("ann", (db, tx) => db.save(edit tx, "ski", relinked, :replaced_link)) == rule

  var with_ed = sample_trip()
  released = with_ed.sheet.join("ed")
  with_ed.people.push("ed")
  expect broken_by("ed", (db, tx) => db.save(edit tx, "ski", with_ed, :joined(released))) == rule
}

test "a departure raises nobody's share of a locked cost" {
  expect broken_in_trip("di", trip => trip.sheet.leave("di", march(1)))
    == "a departure raises nobody's share of a locked cost"
}

test "a leaver owes their share of just the locked costs" {
  expect broken_in_trip("di", trip => trip.sheet.leave("di", march(11)))
    == "a leaver owes their share of just the locked costs"
}

test "what someone owes never goes up after they've left" {
  adding_the_van = broken_in_places("ann", places => {
    if edit places[1].departure is some(departure) { departure.cost_ids.push("Van") }
  })

  expect adding_the_van == "what someone owes never goes up after they've left"
}

test "no rise takes what's paid toward a cost past its total" {
  expect broken_in_trip("ann", trip => pay(edit trip, "Van", "di", 100.01))
    == "no rise takes what's paid toward a cost past its total"
  expect broken_in_cost("ann", 1, booking => booking.amount = 50) == ""
}

test "a cost with anything paid toward it isn't removed" {
  expect broken_in_trip("ann", trip => trip.sheet.remove_cost("Van"))
    == "a cost with anything paid toward it isn't removed"
}

test "an old total can only be cleared" {
  person = each("bo", "di")
  expect broken_in_trip("ann", trip => trip.old_totals[person] = 50)
    == "an old total can only be cleared"
}

fn broken_by_payment(user_id: Str, payment: Payment) -> Text {
  broken_by(user_id, (db, tx) => db.save_payment(edit tx, "ski", sample_trip(), payment, :planned))
}

test "a payment takes more than its sender's word, and is then final" {
  rule = "a payment takes more than its sender's word, and is then final"
  (fresh, confirming) = (payment_at(:unconfirmed, "new"), payment_at(:confirmed, "unconfirmed"))
  expect broken_by_payment("bo", fresh) == ""
  expect broken_by_payment("di", fresh) == rule
  expect broken_by_payment("bo", payment_at(:confirmed, "new")) == rule
  expect broken_by_payment("bo", Payment { ..fresh, receiver: each("bo", "mal") }) == rule
  expect broken_by_payment("ann", Payment {
    ..fresh,
    sender: "ann",
    recorder: "ann",
    stage: :confirmed,
  }) == rule

  for (user, broken) in [("ann", ""), ("di", ""), ("bo", rule), ("cy", rule)] {
    expect broken_by_payment(user, confirming) == broken
  }

  expect broken_by_payment("di", Payment { ..confirming, amount: 4 }) == rule
  expect broken_by_payment("cy", payment_at(:canceled, "unconfirmed")) == rule
  expect broken_by_payment("di", payment_at(:canceled, "confirmed")) == rule
  expect broken_by_payment("di", payment_at(:confirmed, "canceled")) == rule
  expect broken_by("ann", (db, _) => db.payments.remove(("ski", "confirmed"))) == rule
}

test "each step of a payment adds a line" {
  row = Private("ski", payment_at(:unconfirmed, "new"))
  expect broken_by("bo", (db, _) => db.payments.put(("ski", "new"), row))
    == "each step of a payment adds a line"
}

const dis_event = Event { day: march(8), actor: "di", deed: :came_back }

fn broken_by_event(user_id: Str, key: (Text, Text), event: Event) -> Text {
  broken_by(user_id, (db, _) => db.events.put(key, Private("ski", event)))
}

test "history is never rewritten" {
  rule = "history is never rewritten"
  expect broken_by("ann", (db, _) => db.events.remove(first_event)) == rule
  expect broken_by_event("di", first_event, dis_event) == rule
}

test "a trip's history has a line for each change, and goes with it" {
  rule = "a trip's history has a line for each change, and goes with it"
  relinked = Trip { ..sample_trip(), link_code: "another" }
  expect broken_by("ann", (db, _) => db.trips.put("ski", Private("ski", relinked))) == rule
  leaving_an_event = broken_by("ann", (db, tx) => {
    db.save(edit tx, "spa", trip_for_one(), :planned)
    db.trips.remove("spa")
  })

  expect leaving_an_event == rule
}

test "a new line has today's date, and the name of the member who acted" {
  rule = "a new line has today's date, and the name of the member who acted"
  expect broken_by_event("di", ("ski", "1"), dis_event) == ""
  expect broken_by_event("ann", ("ski", "1"), dis_event) == rule
  expect broken_by_event("di", ("ski", "1"), Event { ..dis_event, day: march(5) }) == rule
  expect broken_by_event("mal", ("ski", "1"), Event { ..dis_event, actor: "mal" }) == rule
  expect broken_by_event("ann", ("spa", "1"), Event { ..dis_event, actor: "ann" }) == rule
}

test "a new line goes at the end of its history" {
  expect broken_by_event("di", ("ski", ""), dis_event)
    == "a new line goes at the end of its history"
}

test "a trip that other people are on isn't deleted" {
  expect broken_by("ann", (db, _) => db.trips.remove("ski"))
    == "a trip that concerns others isn't deleted"
}

test "only its organizer deletes a trip" {
  expect broken_by("ann", (db, _) => db.trips.remove("spa")) == ""
  expect broken_by("mal", (db, _) => db.trips.remove("spa"))
    == "only the organizer changes a trip or its costs"
}
