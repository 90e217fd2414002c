// Settling up, as people see it on the page.
import test_tabs { css }
import server/scenarios { becomes_true, wait }
import ./main { play }
import ./payments { seen_by, sending }
import ./suppliers { locked_party, pay_supplier }

with scenarios

test "part of a line is recorded from the plan, and counts once it's confirmed" with test_tabs {
  play(() => {
    party = locked_party()
    pay_supplier(party, "Chalet", "ann", 900)
    bo = party.open(party.bo, "/shares")
    expect not bo.is_visible("Record a payment from cy to ann")
    bo.click("Record a payment from bo to ann")
    expect bo.value("Amount (USD)") == "400.00"
    bo.type("Amount (USD)", "10000000.01")
    bo.click("Record payment")
    expect bo.is_visible("Enter an amount from 0.01 to 10,000,000.")
    bo.type("Amount (USD)", "150")
    bo.set_network(:lost_reply(1))
    bo.click("Record payment")
    wait(45s)
    expect bo.texts(css(".unconfirmed td b")) == ["bo to ann", "$150.00"]
    expect bo.texts(css(".plan-line")) == ["bo is to pay ann $400.00", "cy is to pay ann $400.00"]
    expect not bo.is_visible("Confirm $150.00 from bo to ann")
    expect party.open(party.cy, "/shares").count(css(".unconfirmed td button")) == 0

    ann = party.open(party.ann, "/shares")
    ann.click("Confirm $150.00 from bo to ann")
    expect ann.texts(css(".plan-line")) == ["bo is to pay ann $250.00", "cy is to pay ann $400.00"]
    expect ann.texts(css(".paid")) == ["$750.00", "$150.00", "$0.00"]
    expect becomes_true(5s, () => bo.texts(css(".confirmed td b")) == ["bo to ann", "$150.00"])
    bo.click("Record a payment from bo to ann")
    expect bo.value("Amount (USD)") == "250.00"
    bo.click("Record payment")
    bo.click("Cancel $250.00 from bo to ann")
    expect not bo.is_visible("Not confirmed yet")
    bo.click("History")
    expect bo.texts(css(".deed"))[..4].reversed() == [
      "bo recorded $150.00 from bo to ann",
      "ann confirmed $150.00 from bo to ann",
      "bo recorded $250.00 from bo to ann",
      "bo canceled $250.00 from bo to ann",
    ]
  })
}

test "a payment that isn't in the plan is recorded, and later found on the next page"
    with test_tabs {
  play(() => {
    party = locked_party()
    tab = party.open(party.ann, "/shares")
    tab.click("Record a payment")
    tab.type("From", party.id_of("cy"))
    tab.type("To", party.id_of("bo"))
    tab.type("Amount (USD)", "12.34")
    tab.click("Record payment")
    expect seen_by(party, party.bo) == "cy>bo 1234"
    expect tab.texts(css(".paid")) == ["$0.00", "-$12.34", "$12.34"]

    for _ in 0..25 { party.ann.send(sending(party, "bo", "ann", 1)) }
    expect becomes_true(5s, () => tab.count(css(".confirmed td small")) == 25)
    tab.click(css(".confirmed nav button", text: "2"))
    expect becomes_true(5s, () => tab.texts(css(".confirmed td b")) == ["cy to bo", "$12.34"])
  })
}
