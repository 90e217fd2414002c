import calls { Seen }
import test_tabs { BrowserTab, css }
import server/scenarios
import ./cost { Booking }
import ./costs
import ./main { play }
import ./scenes/money { pay_supplier, paying_call, refunds }
import ./scenes/party { Party, cost_named, locked_party, rebook }
import ./scenes/samples { chalet }

with scenarios

fn dues(party: Party) -> List<Cents> {
  party.ann.send(Server.suppliers.list(party.id)).map(bill => bill.due)
}

test "only the organizer records what a supplier was paid, and not past the cost's total" {
  play(() => {
    party = locked_party()
    paying = paying_call(party, "Chalet", party.id_of("bo"), 900)
    expect party.bo.send(paying) fails e and e.kind is :forbidden
    expect dues(party) == [900_00, 300_00]
    _ = party.ann.send(paying)
    expect dues(party) == [0, 300_00]
    expect pay_supplier(party, "Chalet", "cy", 0.01) fails e
      and e.message.contains("past this cost's")
    expect party.ann.send(paying_call(party, "Van", "nobody", 1)) fails e
      and e.message == "They were never on this trip."
  })
}

test "a cost can't be removed until what was paid toward it is refunded" {
  play(() => {
    party = locked_party()
    removal = Server.costs.remove(party.id, Seen.of(cost_named(party.ann, party.id, "Chalet")))
    late = paying_call(party, "Chalet", party.id_of("bo"), 5)
    pay_supplier(party, "Chalet", "bo", 0.01)
    expect party.ann.send(late) fails e and e.code == "changed_elsewhere"
    expect party.ann.send(removal) fails e and e.message.contains("has been paid toward")
    pay_supplier(party, "Chalet", "bo", 0)
    party.ann.send(removal)
    expect party.ann.send(late) fails e and e.message == "That cost has been removed."
  })
}

test "an excess falls on those who paid over their share, and a figure can then only go down" {
  play(() => {
    party = locked_party()
    pay_supplier(party, "Chalet", "cy", 500)
    pay_supplier(party, "Chalet", "bo", 300)
    pay_supplier(party, "Chalet", "ann", 100)
    rebook(party.ann, party.id, Booking { ..chalet, amount: 600 })
    expect refunds(party) == "bo 10000, cy 20000" and dues(party) == [0, 300_00]
    expect pay_supplier(party, "Chalet", "ann", 100.01) fails e and e.kind is :invalid
    pay_supplier(party, "Chalet", "cy", 250)
    expect refunds(party) == "bo 5000"
  })
}

// ## Through the page

fn record_figure(tab: BrowserTab, title: Str, person: Str, paid: Str) {
  tab.click("Record who paid for {title}")
  tab.type(css("dialog select"), person)
  tab.type("Paid so far (USD)", paid)
  tab.click("Save")
}

test "each cost shows who has paid what, and what its supplier is due" with test_tabs {
  play(() => {
    party = locked_party()
    tab = party.open(party.ann, "/shares")
    expect tab.is_visible("Suppliers are due $1,200.00")
    record_figure(tab, "Chalet", party.id_of("bo"), "400")
    expect tab.texts(css(".due")) == ["$500.00", "$300.00"]
    record_figure(tab, "Chalet", party.id_of("ann"), "500.01")
    expect tab.is_visible("That would take what's been paid past this cost's total.")
    tab.type("Paid so far (USD)", "500")
    tab.click("Save")
    expect tab.texts(css(".outlay")) == ["ann $500.00", "bo $400.00"]

    rebook(party.ann, party.id, Booking { ..chalet, amount: 450.01 })
    record_figure(tab, "Chalet", party.id_of("bo"), "0")
    expect tab.texts(css(".outlay")) == ["ann $500.00, with a refund of $49.99 to collect"]
    expect tab.texts(css(".paid")) == ["$450.01", "$0.00", "$0.00"]
    expect tab.is_visible("$49.99 to collect from suppliers")
    expect tab.is_visible("Suppliers are due $300.00")
    tab.click("History")
    expect tab.texts(css(".deed"))[..3] == [
      "ann noted that bo got $400.00 back for Chalet",
      "ann changed Chalet",
      "ann noted that ann paid $500.00 toward Chalet",
    ]
  })
}
