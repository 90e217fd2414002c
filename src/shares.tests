import test_tabs { css }
import server/scenarios
import ./account { joined }
import ./joining { party_of_three, skip_days }
import ./leaving { leave_at }
import ./main { play }
import ./organizing

test "everyone sees each share of each cost" with scenarios, test_tabs {
  play(() => {
    party = party_of_three()
    skip_days(2)
    leave_at(party, party.bo, 300_00)
    tab = party.open(party.bo)
    tab.click("Who pays")
    expect tab.texts(css(".share-grid thead th")) == ["Cost", "ann", "cy", "bo (left)"]
    expect tab.texts(css(".share")) == ["$300.00", "$300.00", "$300.00", "$150.00", "$150.00", "–"]
    expect tab.count(css(".share.held")) == 1 and not tab.is_visible("Record what bo has paid")
    expect tab.texts(css(".owes")) == ["$450.00", "$450.00", "$300.00"]
  })
}

test "someone who paid and was released is listed until they're paid back"
    with scenarios, test_tabs {
  play(() => {
    party = party_of_three()
    tab = party.open(party.ann, "/shares")
    for (name, amount) in [("ann", "400"), ("bo", "250.50"), ("cy", "100")] {
      record_payment(tab, name, amount)
    }

    expect tab.is_visible("$750.50 paid in, toward $1,200.00")
    expect tab.texts(css(".paid")) == ["$400.00", "$250.50", "$100.00"]

    skip_days(2)
    leave_at(party, party.bo, 300_00)
    party.admit(joined("di"))
    tab.reload()
    expect tab.texts(css(".balance"))
      == ["Settled", "Owes $400.00", "Owes $300.00", "Gets $250.50 back"]
    expect party.bo.open_tab("/").is_visible("You should get back the $250.50 that you paid")
    expect party.open(party.cy).texts(css(".people .name")) == ["ann", "di", "cy (you)"]

    record_payment(tab, "bo", "0")
    expect tab.texts(css(".name")) == ["ann (you)", "di", "cy"]
  })
}

fn record_payment(tab: test_tabs.BrowserTab, name: Str, amount: Str) {
  tab.click("Record what {name} has paid")
  tab.type("Paid so far (USD)", amount)
  tab.click("Save")
}

test "only the organizer records a payment, and can't delete a trip to lose it" with scenarios {
  play(() => {
    party = party_of_three()
    paying = Server.shares.set_paid(party.id, party.id_of("bo"), Edit.of(0, 400))
    expect party.bo.send(paying) fails e and e.kind is :forbidden
    expect party.ann.send(Server.shares.set_paid(party.id, "nobody", Edit.of(0, 1))) fails e
      and e.message == "They were never on this trip."
    _ = party.ann.send(paying)
    leave_at(party, party.bo, 0)
    leave_at(party, party.cy, 0)
    expect party.ann.send(Server.organizing.delete(party.id)) fails e
      and e.message.contains("can't be deleted")
  })
}
