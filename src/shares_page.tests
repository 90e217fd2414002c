// "Cost by cost", as a browser lays it out.
import test_tabs { BrowserTab, css }
import server/scenarios
import ./account { joined }
import ./joining { Party, party_of_three, skip_days }
import ./main { play }
import ./sheet { booked }
import ./trips { ski_week }
import ./costs

with scenarios

fn expect_nothing_cut_off(tab: BrowserTab) {
  expect not tab.overflows_horizontally(css(".share-grid :is(th, td)"))
  expect not tab.overflows_horizontally(css("html"))
}

test "among eight people, each hotel has its whole name, and just the locked one a lock"
    with test_tabs {
  play(() => {
    party = party_of_three()
    for name in ["di", "ed", "flo", "gus", "hal"] { party.admit(joined(name)) }
    for cost in [
      booked("Hotel Bellevue, Friday", 1600, 2),
      booked("Hotel Bellevue, Saturday", 1600, 9),
    ] {
      party.ann.send(Server.costs.add(party.id, cost.booking))
    }

    skip_days(2)
    tab = party.open(party.bo, "/shares")
    for width in [340, 390, 1920] {
      tab.resize(width, 4000)
      expect_nothing_cut_off(tab)
      expect tab.texts(css(".share-grid b:has(svg)"))
        == ["Chalet Locked in", "Hotel Bellevue, Friday Locked in"]
      expect tab.texts(css(".share-grid b:not(:has(svg))")) == ["Van", "Hotel Bellevue, Saturday"]
      expect tab.count(css(".share", text: "$200.00")) == 16
    }
  })
}

test "on a phone, a share in kroner is shown whole" with test_tabs {
  play(() => {
    ann = joined("ann")
    id = ann.send(Server.trips.create(ski_week, "UTC", :nok))
    code = ann.send(Server.joining.link_code(id))
    party = Party { id, code, ann, bo: joined("bo"), cy: joined("cy") }
    for member in [party.bo, party.cy] { party.admit(member) }
    party.ann.send(Server.costs.add(id, booked("Chalet", 37_500, 2).booking))
    tab = party.open(party.bo, "/shares")
    tab.resize(390, 4000)
    expect tab.texts(css(".share")) == List.filled(3, Text("NOK 12,500.00"))
    expect_nothing_cut_off(tab)
  })
}
