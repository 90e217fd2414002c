// What suppliers have been paid, as people see it on the page.
import test_tabs { BrowserTab, css }
import server/scenarios
import ./cost { Booking }
import ./main { play }
import ./scenes/party { locked_party, rebook }
import ./scenes/samples { chalet }

with scenarios

fn record_figure(tab: BrowserTab, title: Str, person: Str, paid: Str) {
  tab.click("Record who paid for {title}")
  tab.type(css("dialog select"), person)
  tab.type("Paid so far (USD)", paid)
  tab.click("Save")
}

test "each cost shows who has paid what, and what its supplier is due" with test_tabs {
  play(() => {
    party = locked_party()
    tab = party.open(party.ann, "/shares")
    expect tab.is_visible("Suppliers are due $1,200.00")
    record_figure(tab, "Chalet", party.id_of("bo"), "400")
    expect tab.texts(css(".due")) == ["$500.00", "$300.00"]
    record_figure(tab, "Chalet", party.id_of("ann"), "500.01")
    expect tab.is_visible("That would take what's been paid past this cost's total.")
    tab.type("Paid so far (USD)", "500")
    tab.click("Save")
    expect tab.texts(css(".outlay")) == ["ann $500.00", "bo $400.00"]

    rebook(party.ann, party.id, Booking { ..chalet, amount: 450.01 })
    record_figure(tab, "Chalet", party.id_of("bo"), "0")
    expect tab.texts(css(".outlay")) == ["ann $500.00, with a refund of $49.99 to collect"]
    expect tab.texts(css(".paid")) == ["$450.01", "$0.00", "$0.00"]
    expect tab.is_visible("$49.99 to collect from suppliers")
    expect tab.is_visible("Suppliers are due $300.00")
    tab.click("History")
    expect tab.texts(css(".deed"))[..3] == [
      "ann noted that bo got $400.00 back for Chalet",
      "ann changed Chalet",
      "ann noted that ann paid $500.00 toward Chalet",
    ]
  })
}
