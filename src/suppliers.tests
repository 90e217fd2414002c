import calls { ExportCall, Seen }
import test_tabs { BrowserTab, css }
import server/scenarios
import ./cost { Booking }
import ./costs { chalet, cost_named, rebook }
import ./joining { Party, party_of_three, skip_days }
import ./main { play }

with scenarios

// The ticket's cases start here: the $900 chalet is locked in, and the $300 van is open.
pub fn locked_party() -> Party {
  party = party_of_three()
  skip_days(2)
  party
}

pub fn paying_call(party: Party, title: Str, person: Str, paid: Paid) -> ExportCall<Paid> {
  bills = party.ann.send(Server.suppliers.list(party.id))
  bill = bills.first_where(it => it.title == title) else panic("it isn't listed")
  was = bill.outlays.first_where(it => it.person == person)?.paid else 0
  Server.suppliers.set_paid(party.id, bill.id, person, Edit.of(was, paid))
}

pub fn pay_supplier(party: Party, title: Str, name: Str, paid: Paid) {
  _ = party.ann.send(paying_call(party, title, party.id_of(name), paid))
}

fn dues(party: Party) -> List<Cents> {
  party.ann.send(Server.suppliers.list(party.id)).map(bill => bill.due)
}

// Each refund to collect, in cents.
pub fn refunds(party: Party) -> Text {
  outlays = party.ann.send(Server.suppliers.list(party.id)).flat_map(bill => bill.outlays)
  outlays.filter(it => it.refund != 0).map(it => "{it.name} {it.refund}").join(", ")
}

test "only the organizer records what a supplier was paid, and not past the cost's total" {
  play(() => {
    party = locked_party()
    paying = paying_call(party, "Chalet", party.id_of("bo"), 900)
    expect party.bo.send(paying) fails e and e.kind is :forbidden
    expect dues(party) == [900_00, 300_00]
    _ = party.ann.send(paying)
    expect dues(party) == [0, 300_00]
    expect pay_supplier(party, "Chalet", "cy", 0.01) fails e
      and e.message.contains("past this cost's")
    expect party.ann.send(paying_call(party, "Van", "nobody", 1)) fails e
      and e.message == "They were never on this trip."
  })
}

test "a cost can't be removed until what was paid toward it is refunded" {
  play(() => {
    party = locked_party()
    removal = Server.costs.remove(party.id, Seen.of(cost_named(party.ann, party.id, "Chalet")))
    late = paying_call(party, "Chalet", party.id_of("bo"), 5)
    pay_supplier(party, "Chalet", "bo", 0.01)
    expect party.ann.send(late) fails e and e.code == "changed_elsewhere"
    expect party.ann.send(removal) fails e and e.message.contains("has been paid toward")
    pay_supplier(party, "Chalet", "bo", 0)
    party.ann.send(removal)
    expect party.ann.send(late) fails e and e.message == "That cost has been removed."
  })
}

test "an excess falls on those who paid over their share, and a figure can then only go down" {
  play(() => {
    party = locked_party()
    pay_supplier(party, "Chalet", "cy", 500)
    pay_supplier(party, "Chalet", "bo", 300)
    pay_supplier(party, "Chalet", "ann", 100)
    rebook(party.ann, party.id, Booking { ..chalet, amount: 600 })
    expect refunds(party) == "bo 10000, cy 20000" and dues(party) == [0, 300_00]
    expect pay_supplier(party, "Chalet", "ann", 100.01) fails e and e.kind is :invalid
    pay_supplier(party, "Chalet", "cy", 250)
    expect refunds(party) == "bo 5000"
  })
}

// ## Through the page

pub fn record_figure(tab: BrowserTab, title: Str, person: Str, paid: Str) {
  tab.click("Record who paid for {title}")
  tab.type(css("dialog select"), person)
  tab.type("Paid so far (USD)", paid)
  tab.click("Save")
}

test "each cost shows who has paid what, and what its supplier is due" with test_tabs {
  play(() => {
    party = locked_party()
    tab = party.open(party.ann, "/shares")
    expect tab.is_visible("Suppliers are due $1,200.00")
    record_figure(tab, "Chalet", party.id_of("bo"), "400")
    expect tab.texts(css(".due")) == ["$500.00", "$300.00"]
    record_figure(tab, "Chalet", party.id_of("ann"), "500.01")
    expect tab.is_visible("That would take what's been paid past this cost's total.")
    tab.type("Paid so far (USD)", "500")
    tab.click("Save")
    expect tab.texts(css(".outlay")) == ["ann $500.00", "bo $400.00"]

    rebook(party.ann, party.id, Booking { ..chalet, amount: 450.01 })
    record_figure(tab, "Chalet", party.id_of("bo"), "0")
    expect tab.texts(css(".outlay")) == ["ann $500.00, with a refund of $49.99 to collect"]
    expect tab.texts(css(".paid")) == ["$450.01", "$0.00", "$0.00"]
    expect tab.is_visible("$49.99 to collect from suppliers")
    expect tab.is_visible("Suppliers are due $300.00")
    tab.click("History")
    expect tab.texts(css(".deed"))[..3] == [
      "ann noted that bo got $400.00 back for Chalet",
      "ann changed Chalet",
      "ann noted that ann paid $500.00 toward Chalet",
    ]
  })
}
