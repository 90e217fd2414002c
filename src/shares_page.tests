// Each person's shares and balance, as people see them on the page.
import test_tabs { css }
import server/scenarios
import ./main { play }
import ./scenes/money { pay_supplier, sending }
import ./scenes/party { leave_at, party_of_three, party_without_bo, skip_days }
import ./scenes/users { joined }

with scenarios

test "everyone sees each share of each cost" with test_tabs {
  play(() => {
    party = party_without_bo()
    tab = party.open(party.bo)
    tab.click("Who pays")
    expect tab.texts(css(".share-grid thead th")) == ["Cost", "ann", "cy", "bo Left"]
    expect tab.texts(css(".share")) == ["$300.00", "$300.00", "$300.00", "$150.00", "$150.00", "–"]
    expect tab.count(css(".share.held")) == 1 and not tab.is_visible("Record who paid for Van")
    expect tab.texts(css(".owes")) == ["$450.00", "$450.00", "$300.00"]
  })
}

test "someone who paid and was released is listed until they're paid back" with test_tabs {
  play(() => {
    party = party_of_three()
    pay_supplier(party, "Chalet", "ann", 650.50)
    pay_supplier(party, "Van", "cy", 100)
    party.ann.send(sending(party, "bo", "ann", 250.50))
    tab = party.open(party.ann, "/shares")
    expect tab.is_visible("$750.50 paid in, toward $1,200.00")
    expect tab.texts(css(".paid")) == ["$400.00", "$250.50", "$100.00"]

    skip_days(2)
    leave_at(party, party.bo, 300_00)
    party.admit(joined("di"))
    tab.reload()
    expect tab.texts(css(".balance"))
      == ["Settled", "Owes $400.00", "Owes $300.00", "Gets $250.50 back"]
    expect party.bo.open_tab("/").is_visible("You're to get $250.50")
    expect party.open(party.cy).texts(css(".people .name")) == ["ann", "di", "cy You"]

    party.bo.send(sending(party, "ann", "bo", 250.50))
    tab.reload()
    expect tab.texts(css(".name")) == ["ann You", "di", "cy"]
  })
}
