// Names that could pass for another's, or garble what's beside them, as the page draws them.
import calls { Edit, Seen }
import test_tabs { BrowserTab, css }
import server/scenarios
import ./cost { Booking }
import ./costs
import ./main { play }
import ./organizing
import ./payments
import ./scenes/money { awaited, pay_supplier, paying_call }
import ./scenes/party { Party, cost_named, leave_at, locked_party, planned_by, skip_days }
import ./scenes/samples { chalet, ski_week, van }
import ./scenes/users { joined_as }
import ./shares
import ./trip { Plan }
import ./trips

with scenarios

// The text, without the invisible pair of characters that sets a name apart from its neighbors.
fn visible(text: Str) -> Text { text.replace("\u{2068}", "").replace("\u{2069}", "") }

fn expect_amounts_at_the_right(tab: BrowserTab) {
  amounts = tab.bounding_boxes(css(".plan-line b"))
  for i, line in tab.bounding_boxes(css(".plan-line > span")) {
    expect (amounts[i].x + amounts[i].width - line.x - line.width).abs() < 1
  }
}

test "namesakes get the lowest free number, and keep it on that trip alone" with test_tabs {
  play(() => {
    (party, last) = (locked_party(), joined_as("third", "Cy"))
    party.admit(joined_as("first", "cy"))
    party.admit(joined_as("second", "Cy (2)"))
    party.admit(last)
    ann = party.open(party.ann)
    expect ann.texts(css(".going .name"))
      == ["ann You", "bo", "cy", "cy (2)", "Cy (2) (2)", "Cy (3)"]
    expect ann.texts(css(".going .avatar")).last() == "C3"

    leave_at(party, last, 150_00)
    di = joined_as("di", "di").open_tab("/join/{party.id}/{party.code}")
    expect di.is_visible("You'd take over from Cy (3), who would then owe nothing.")

    party.admit(last)
    ann.click("Who pays")
    expect ann.texts(css(".name")).last() == "Cy (3)"
    expect ann.texts(css(".share-grid thead th")).last() == "Cy (3)"
    expect party.open(party.bo, "/history").texts(css(".deed"))[..2]
      == ["Cy (3) came back", "Cy (3) left, owing $150.00"]
    expect last.send(Server.shares.payers(planned_by(last)))[0].name == "Cy"
  })
}

test "names with a direction override or a blank cell are drawn without it" with test_tabs {
  play(() => {
    party = locked_party()
    for i, name in ["\u{202e}ob", "Di\u{202e}", "Cy\u{2800}"] {
      party.admit(joined_as("guest{i}", name))
    }

    pay_supplier(party, "Chalet", "ann", 900)
    tab = party.open(party.ann, "/shares")
    expect tab.texts(css(".plan-line"))
      == ["bo", "cy", "ob", "Di", "Cy (2)"].map(name => Text("{name} is to pay ann $200.00"))
    expect_amounts_at_the_right(tab)
  })
}

test "a Hebrew name stays before the amount that follows it" with test_tabs {
  play(() => {
    party = locked_party()
    party.admit(joined_as("dana", "דנה"))
    pay_supplier(party, "Chalet", "דנה", 900)
    tab = party.open(party.ann, "/shares")
    expect tab.texts(css(".plan-line")).map(visible)
      == ["bo is to pay דנה $300.00", "cy is to pay דנה $300.00"]
    expect_amounts_at_the_right(tab)
  })
}

test "a name can't have the page's own mark for you, or for someone who has left" with test_tabs {
  play(() => {
    party = locked_party()
    party.admit(joined_as("first", "ann (you)"))
    party.admit(joined_as("second", "bo (left)"))
    leave_at(party, party.bo, 180_00)
    tab = party.open(party.ann)
    expect tab.texts(css(".name:has(.badge svg)")) == ["ann You"]
    tab.click("Who pays")
    expect tab.texts(css(".name:has(.badge svg)")) == ["ann You"]
    expect tab.texts(css(".share-grid thead th:has(.badge svg)")) == ["bo Left"]
    expect tab.texts(css(".share-grid thead th:not(:has(.badge))"))
      == ["Cost", "ann", "cy", "ann (you)", "bo (left)"]
  })
}

// Each of these would reorder what follows it. The last three also break out of a plain isolate.
table Unruly     | text: Str {
  hebrew         | "דנה"
  arabic         | "ليلى"
  overridden     | "\u{202e}ob"
  closes_isolate | "a\u{2069}\u{202e}b"
  opens_isolate  | "\u{2067}דנה\u{2067}"
  ends_paragraph | "דנה\u{2029}דנה\u{85}דנה\u{1c}דנה"
}

fn is_unruly_letter(character: Char) -> Bool { character is '\u{590}'..='\u{6ff}' }

fn is_unruly_control(character: Char) -> Bool {
  character is '\u{202e}' | '\u{2067}'..='\u{2069}' | '\u{2029}' | '\u{85}' | '\u{1c}'
}

// By Unicode's rules, what's in an isolate can't reorder what's outside, unless it has a control.
fn keeps_its_order(line: Str) -> Bool {
  var is_isolated = false
  for character in line.chars {
    if character == (if is_isolated { '\u{2069}' } else { '\u{2068}' }) {
      is_isolated = not is_isolated
    } else if is_unruly_control(character) or (is_unruly_letter(character) and not is_isolated) {
      return false
    }
  }

  not is_isolated
}

// Leaves out an avatar and a form's field, since each is a box of its own.
fn without_boxes(line: Str, avatars: [Text]) -> Text {
  var rest = line.split('<').list().map(part => Text(part.cut('>').1 else part)).join("")
  for initials in avatars {
    rest = rest.replace("[Your account: {initials}", "")
    if rest.starts_with("(") { rest = Text(rest.cut_text(") {initials} ").1 else rest) }
  }

  rest
}

fn expect_in_order(tab: BrowserTab, showing: Str) {
  screen = tab.screen()
  expect screen.contains(showing)
  avatars = tab.texts(css(".avatar"))
  lines = screen.lines().map(line => without_boxes(line, avatars))
  others = tab.texts(css("option")) + [tab.title()]
  expect (lines + others).filter(line => not keeps_its_order(line)) == []
}

// Everything on this trip has `name`, and its history has each deed that names anything. Its first
// cost is locked in, Bo has a refund to collect for the second, and Cy is in line.
fn party_named(name: Str) -> Party {
  (ann, bo, cy) = (joined_as("ann", name), joined_as("bo", name), joined_as("cy", name))
  plan = Plan { ..ski_week, name, destination: name }
  id = ann.send(Server.trips.create(ski_week, "UTC", :usd))
  _ = ann.send(Server.organizing.change_plan(id, Edit.of(ski_week, plan)))
  party = Party(id, ann, bo, cy)
  people = party.ann.send(Server.shares.payers(id)).map(payer => payer.id)

  party.ann.send(Server.costs.add(id, Booking { ..van, title: name }))
  saved = cost_named(party.ann, id, name)
  for booking in [Booking { ..van, title: name, amount: 1 }, Booking { ..van, title: "{name}!" }] {
    was = party.ann.send(Server.costs.list(id))[0].cost.booking
    _ = party.ann.send(Server.costs.change(id, saved.id, Edit.of(was, booking)))
  }

  party.ann.send(Server.costs.remove(id, Seen.of(cost_named(party.ann, id, "{name}!"))))
  party.ann.send(Server.costs.add(id, Booking { ..chalet, title: name }))
  party.ann.send(Server.costs.add(id, Booking { ..van, title: "{name}?", pricing: :per_person }))
  _ = party.ann.send(paying_call(party, "{name}?", people[1], 900))
  _ = party.ann.send(paying_call(party, "{name}?", people[1], 800))
  for _ in 0..3 {
    party.bo.send(Server.payments.record(id, people[1], people[0], 5))
  }

  party.ann.send(Server.payments.confirm(id, awaited(party, party.ann)))
  party.ann.send(Server.payments.cancel(id, awaited(party, party.ann)))
  party.ann.send(Server.organizing.hand_over(id, people[1]))
  party.bo.send(Server.organizing.hand_over(id, people[0]))
  skip_days(2)
  leave_at(party, party.cy, 300_00)
  party
}

test "no name of a person, cost, trip or place reorders anything, on any screen" with test_tabs {
  set_time_limit(2m)
  name = each(Unruly.all).text
  play(() => {
    (party, guest) = (party_named(name), joined_as("di", name))
    party.ask(guest)
    party.decline(guest)
    expect_in_order(guest.open_tab("/join/{party.id}/{party.code}"), "You'd take over from")
    for (screen, showing) in [
      ("", "You have a refund"),
      ("/leave", "You'd have a refund"),
      ("/settings", "Only the organizer"),
    ] {
      expect_in_order(party.open(party.bo, screen), showing)
    }

    tab = party.open(party.ann)
    expect_in_order(tab, "Requests for a place")
    for (screen, button, showing) in [
      ("", "[aria-label^=Remove][aria-label*='?']", "Do this if it was canceled"),
      ("/shares", ".settle-up header button", "New payment"),
      ("/shares", ".unconfirmed td button:first-child", "It's then final."),
      ("/shares", "[aria-label^='Record who'][aria-label*='?']", "Who paid for"),
    ] {
      tab.visit("/trips/{party.id}{screen}")
      expect_in_order(tab, "$")
      if screen == "/shares" { expect_amounts_at_the_right(tab) }
      tab.click(css(button))
      expect_in_order(tab, showing)
    }

    tab.visit("/trips/{party.id}/settings")
    for (day, showing) in [("2027-04-03", "Stays at"), ("2027-03-04", "in at once")] {
      tab.type("New first day", day)
      expect_in_order(tab, showing)
    }

    tab.type("First day", "2027-03-01")
    tab.type("Last day", "2027-03-01")
    tab.click("Save")
    expect_in_order(tab, "The trip can't end before")

    party.approve(guest)
    party.admit(guest)
    expect_in_order(party.open(party.cy), "You've left this trip")
    alone = party.ann.send(Server.trips.create(Plan { ..ski_week, name }, "UTC", :usd))
    for (address, showing) in [
      ("/trips/{party.id}/history", "joined, and released"),
      ("/", "Your trips"),
      ("/account", "Your account"),
      ("/trips/{alone}/settings", "Calling it off"),
    ] {
      tab.visit(address)
      expect_in_order(tab, showing)
    }

    tab.click("Delete this trip")
    expect_in_order(tab, "for good?")
  })
}
