// "Cost by cost" and the other tables, as a browser lays them out.
import test_tabs { BrowserTab, css }
import server/scenarios
import ./cost { Amount }
import ./costs
import ./main { play }
import ./scenes/money { pay_supplier, sending }
import ./scenes/party { Party, party_of_three, skip_days }
import ./scenes/samples { booked, ski_week }
import ./scenes/users { joined, joined_as }
import ./trips

with scenarios

// On a phone, a row's button hangs into the margin, where it's all in sight.
const cells = css(":is(td:not(:has(button)), .share-grid th, html)")

fn expect_nothing_cut_off(tab: BrowserTab) {
  expect not tab.overflows_horizontally(cells)

  // The first column stays put as the rest scroll, so each of those has to fit beside it.
  columns = tab.bounding_boxes(css(".share-grid thead th"))
  room = tab.bounding_box(css(".share-grid")).width - columns[0].width
  expect columns[1..].all(column => column.width <= room + 1)
}

test "among eight people, each hotel has its whole name, and just the locked one a lock"
    with test_tabs {
  play(() => {
    party = party_of_three()
    for name in ["di", "ed", "flo", "gus", "hal"] { party.admit(joined(name)) }
    for cost in [
      booked("Hotel Bellevue, Friday", 1600, 2),
      booked("Hotel Bellevue, Saturday", 1600, 9),
    ] {
      party.ann.send(Server.costs.add(party.id, cost.booking))
    }

    skip_days(2)
    tab = party.open(party.bo, "/shares")
    for width in [340, 390, 1920] {
      tab.resize(width, 4000)
      expect_nothing_cut_off(tab)
      expect tab.texts(css(".share-grid b:has(svg)"))
        == ["Chalet Locked in", "Hotel Bellevue, Friday Locked in"]
      expect tab.texts(css(".share-grid b:not(:has(svg))")) == ["Van", "Hotel Bellevue, Saturday"]
      expect tab.count(css(".share", text: "$200.00")) == 16
    }
  })
}

// The trip has no costs yet.
fn party_in_kroner() -> Party {
  ann = joined("ann")
  Party(ann.send(Server.trips.create(ski_week, "UTC", :nok)), ann, joined("bo"), joined("cy"))
}

test "on a phone, a share in kroner is shown whole" with test_tabs {
  play(() => {
    party = party_in_kroner()
    party.ann.send(Server.costs.add(party.id, booked("Chalet", 37_500, 2).booking))
    tab = party.open(party.bo, "/shares")
    tab.resize(390, 4000)
    expect tab.texts(css(".share")) == List.filled(3, Text("NOK 12,500.00"))
    expect_nothing_cut_off(tab)
  })
}

// The last two are repeated up to the longest name that's allowed.
table Wording | text: Str {
  short       | "Al"
  words       | "Hotel Bellevue, "
  unbroken    | "W"
}

fn Wording.name_of_size(self, size: Size) -> Text {
  if self is :short { Text(@text) } else { Text(@text.repeat(size)[..size]) }
}

// Everyone's share of each cost is `amount`, and the last to join has left.
fn party_of(people: Int, costs: Int, wording: Wording, amount: Amount) -> Party {
  party = party_in_kroner()
  guests = List.filled_by(people - 3, i => joined_as("guest{i}", wording.name_of_size(100)))
  for guest in guests { party.admit(guest) }
  for i in 0..costs {
    title = "{wording.name_of_size(77)}{i + 1}"
    party.ann.send(Server.costs.add(party.id, booked(title, amount, 2, :per_person).booking))
  }

  pay_supplier(party, "{wording.name_of_size(77)}1", "bo", amount)
  party.ann.send(sending(party, "cy", "ann", amount))
  party.cy.send(sending(party, "cy", "bo", amount))
  skip_days(2)
  party.come_or_go(guests.last() else party.cy)
  party
}

test "no share, name or lock is cut off in any table, at any width or size of trip" with test_tabs {
  set_time_limit(2m)
  (people, wording) = (each(4, 9, 50), each(Wording.all))
  amount: Amount = if each(false, true) { 10_000_000 } else { 1 }
  play(() => {
    party = party_of(people, 2, wording, amount)
    (tab, overview) = (party.open(party.ann, "/shares"), party.open(party.ann))
    for width in [340, 390, 600, 800, 1280, 1920] {
      overview.resize(width, 10_000)
      expect overview.count(css(".my-share")) == 2 and not overview.overflows_horizontally(cells)
      tab.resize(width, 10_000)
      tab.hover(css("h2", text: "Cost by cost"))
      expect tab.count(css(".share")) == 2 * people and tab.count(css(".share-grid b svg")) == 2
      expect_nothing_cut_off(tab)
    }
  })
}

// Only the rows in view are drawn, and long names make them taller than the table expects.
test "on a phone, each of the largest trip's costs can be scrolled to" with test_tabs {
  set_time_limit(2m)
  play(() => {
    party = party_of(50, 100, :words, 10_000_000)
    tab = party.open(party.bo, "/shares")
    tab.resize(340, 2000)
    tab.hover(css("h2", text: "Cost by cost"))
    var seen = Set<Text>()
    for _ in 0..30 {
      for title in tab.texts(css(".share-grid b")) { seen.add(title) }
      expect_nothing_cut_off(tab)
      tab.scroll_by(css("html"), 0, 1000)
    }

    expect seen.size == 100
  })
}
