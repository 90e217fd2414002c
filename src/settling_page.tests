// Settling up, as people see it on the page.
import test_tabs { css }
import server/scenarios { becomes_true, wait }
import ./costs
import ./main { play }
import ./scenes/money { party_with_flights, pay_supplier, seen_by, sending }
import ./scenes/party { debts, leave_at, locked_party, party_of_three }
import ./scenes/samples { booked }
import ./scenes/users { joined }

with scenarios

test "part of a line is recorded from the plan, and counts once it's confirmed" with test_tabs {
  play(() => {
    party = locked_party()
    pay_supplier(party, "Chalet", "ann", 900)
    bo = party.open(party.bo, "/shares")
    expect not bo.is_visible("Record a payment from cy to ann")
    bo.click("Record a payment from bo to ann")
    expect bo.value("Amount (USD)") == "400.00"
    bo.type("Amount (USD)", "10000000.01")
    bo.click("Record payment")
    expect bo.is_visible("Enter an amount from 0.01 to 10,000,000.")
    bo.type("Amount (USD)", "150")
    bo.set_network(:lost_reply(1))
    bo.click("Record payment")
    wait(45s)
    expect bo.texts(css(".unconfirmed td b")) == ["bo to ann", "$150.00"]
    expect bo.texts(css(".plan-line")) == ["bo is to pay ann $400.00", "cy is to pay ann $400.00"]
    expect not bo.is_visible("Confirm $150.00 from bo to ann")
    expect party.open(party.cy, "/shares").count(css(".unconfirmed td button")) == 0

    ann = party.open(party.ann, "/shares")
    ann.click("Confirm $150.00 from bo to ann")
    ann.click("Yes, it arrived")
    expect ann.texts(css(".plan-line")) == ["bo is to pay ann $250.00", "cy is to pay ann $400.00"]
    expect ann.texts(css(".paid")) == ["$750.00", "$150.00", "$0.00"]
    expect becomes_true(5s, () => bo.texts(css(".confirmed td b")) == ["bo to ann", "$150.00"])
    bo.click("Record a payment from bo to ann")
    expect bo.value("Amount (USD)") == "250.00"
    bo.click("Record payment")
    bo.click("Cancel $250.00 from bo to ann")
    expect not bo.is_visible("Not confirmed yet")
    bo.click("History")
    expect bo.texts(css(".deed"))[..4].reversed() == [
      "bo recorded $150.00 from bo to ann",
      "ann confirmed $150.00 from bo to ann",
      "bo recorded $250.00 from bo to ann",
      "bo canceled $250.00 from bo to ann",
    ]
  })
}

test "a payment that isn't in the plan is recorded, and later found on the next page"
    with test_tabs {
  play(() => {
    party = locked_party()
    tab = party.open(party.ann, "/shares")
    tab.click("Record a payment")
    tab.type("From", party.id_of("cy"))
    tab.type("To", party.id_of("bo"))
    tab.type("Amount (USD)", "12.34")
    tab.click("Record payment")
    expect seen_by(party, party.bo) == "cy>bo 1234"
    expect tab.texts(css(".paid")) == ["$0.00", "-$12.34", "$12.34"]

    for _ in 0..25 { party.ann.send(sending(party, "bo", "ann", 1)) }
    expect becomes_true(5s, () => tab.count(css(".confirmed td small")) == 25)
    tab.click(css(".confirmed nav button", text: "2"))
    expect becomes_true(5s, () => tab.texts(css(".confirmed td b")) == ["cy to bo", "$12.34"])
  })
}

test "the first screen and the list say what each is to pay or get, and what awaits them"
    with test_tabs {
  play(() => {
    party = locked_party()
    pay_supplier(party, "Chalet", "bo", 900)
    party.cy.send(sending(party, "cy", "bo", 50))
    notes = css(".position > *")
    expect party.open(party.ann).texts(notes)
      == ["You're to pay $100.00", "$100.00 to bo", "You're to pay suppliers $300.00"]
    expect party.open(party.bo).texts(notes)
      == ["You're to get $500.00", "$100.00 from ann", "$400.00 from cy", "1 payment to confirm"]
    expect party.bo.open_tab("/").texts(notes) == ["You're to get $500.00", "1 payment to confirm"]
    expect party.cy.open_tab("/").texts(notes) == ["You're to pay $400.00"]
  })
}

test "the leave screen gives the balance and refunds, and a payment stops nobody's press"
    with test_tabs {
  play(() => {
    party = party_with_flights()
    tab = party.open(party.bo, "/leave")
    expect tab.texts(css(".figures dd")) == ["$300.00"]
    expect tab.texts(css(".outlook")) == [
      "Counting what you've paid, you'd have $300.00 to pay.",
      "You'd have a refund of $200.00 to collect for Flights.",
    ]
    party.ann.send(sending(party, "bo", "ann", 300))
    expect becomes_true(5s, () => tab.has_text(css("main"), "you'd have nothing to pay."))
    tab.click("Leave at this price")
    expect debts(party) == "ann 65000, cy 65000, bo 30000"
    expect tab.texts(css(".position > *"))
      == ["You have a refund of $200.00 to collect for Flights"]
  })
}

test "someone who is released goes on to a page of their own, and settles there" with test_tabs {
  play(() => {
    (party, di) = (locked_party(), joined("di"))
    pay_supplier(party, "Chalet", "ann", 900)
    for name in ["bo", "cy"] { party.ann.send(sending(party, name, "ann", 400)) }
    tab = party.open(party.bo, "/leave")
    expect tab.texts(css(".outlook")) == ["Counting what you've paid, you'd get $100.00 back."]
    tab.click("Leave at this price")
    party.admit(di)
    expect becomes_true(5s, () => tab.texts(css(".plan-line")) == ["di is to pay bo $400.00"])
    expect tab.texts(css(".confirmed td b")) == ["bo to ann", "$400.00"]
    tab.click("Record a payment")
    expect tab.texts(css("[name=receiver] option")) == ["Choose someone", "ann", "bo", "di"]
    tab.click("Cancel")

    di.send(sending(party, "di", "bo", 400))
    tab.click("Go to your trips")
    expect tab.is_visible("1 payment to confirm")
    tab.click(css(".trip-card"))
    tab.click("Confirm $400.00 from di to bo")
    tab.click("Yes, it arrived")
    expect tab.texts(css(".position > *")) == ["You're settled"]
    expect tab.is_visible("There's nothing to settle.") and not tab.screen().contains("cy")
    tab.back()
    expect tab.address() == "/"
  })
}

test "money that two people record counts twice, until a payment the other way mends it"
    with test_tabs {
  play(() => {
    party = party_of_three()
    pay_supplier(party, "Chalet", "ann", 900)
    for recorder in [party.bo, party.ann] { recorder.send(sending(party, "bo", "ann", 400)) }
    (tab, lines) = (party.open(party.ann, "/shares"), css(".plan-line"))
    expect tab.texts(lines) == ["cy is to pay ann $400.00"]
    tab.click("Confirm $400.00 from bo to ann")
    tab.click("Yes, it arrived")
    expect tab.texts(lines) == ["cy is to pay bo $400.00"]
    party.bo.send(sending(party, "ann", "bo", 400))
    expect becomes_true(5s, () => tab.texts(lines) == ["cy is to pay ann $400.00"])
  })
}

test "a newcomer turns a leaver's refund into money that they're to get" with test_tabs {
  play(() => {
    party = party_of_three()
    party.ann.send(Server.costs.add(party.id, booked("Flights", 200, 9, :per_person).booking))
    for name in ["ann", "bo", "cy"] { pay_supplier(party, "Flights", name, 200) }
    leave_at(party, party.bo, 0)
    (bo, notes) = (party.open(party.bo), css(".position > *"))
    expect bo.texts(notes) == ["You have a refund of $200.00 to collect for Flights"]

    party.admit(joined("di"))
    expect becomes_true(5s, () => bo.texts(notes) == ["You're to get $200.00"])
    ann = party.open(party.ann, "/shares")
    expect ann.texts(css(".plan-line"))
      == ["cy is to pay ann $400.00", "di is to pay ann $400.00", "di is to pay bo $200.00"]
    expect ann.texts(css(".name, .name + small"))
      == ["ann You", "Organizer", "cy", "di", "bo", "No longer on the trip"]
  })
}
