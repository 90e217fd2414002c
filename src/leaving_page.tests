// Leaving, and being released, as people see them on the page.
import test_tabs { css }
import server/scenarios { becomes_true, move_clock, wait }
import ./cost { Booking }
import ./costs
import ./main { play }
import ./scenes/party {
  debts, leave_at, locked_party, party_of_three, party_without_bo, rebook, skip_days,
}
import ./scenes/samples { booked, chalet }
import ./scenes/users { joined, sign_in_by_form }

with scenarios

test "a traveler sees today's price and the next rise, as the days pass" with test_tabs {
  play(() => {
    party = party_of_three()
    tab = party.open(party.bo)
    for (price, rise, badges) in [
      ("$0.00", "That rises to $300.00 on Mar 3.", "1 day left, 3 days left"),
      (
        "$0.00",
        "That rises to $300.00 at midnight tonight, UTC time.",
        "Locks tonight, 2 days left",
      ),
      ("$300.00", "That rises to $400.00 on Mar 5.", "Locked in, 1 day left"),
      (
        "$300.00",
        "That rises to $400.00 at midnight tonight, UTC time.",
        "Locked in, Locks tonight",
      ),
    ] {
      expect tab.texts(css(".figures dd")) == ["$400.00", price]
      expect tab.texts(css(".next-rise")) == [rise]
        and tab.texts(css("td .badge")).join(", ") == badges
      skip_days(1)
      wait(5s)
    }

    expect tab.texts(css(".figures dd")) == ["$400.00", "$400.00"]
    expect tab.has_text(css(".next-rise"), "Every cost is locked in")
  })
}

test "the staircase draws each price to scale" with test_tabs {
  play(() => {
    party = party_of_three()
    for cost in [
      booked("Bus", 600, 1), booked("Pass", 150, 9, :per_person), booked("Spa", 150, 12),
    ] {
      party.ann.send(Server.costs.add(party.id, cost.booking))
    }

    skip_days(1)
    tab = party.open(party.bo)
    expect tab.texts(css(".price-steps li span")) == ["Today", "Mar 3", "Mar 5", "Mar 10"]
    expect tab.texts(css(".bar")) == ["$200.00", "$500.00", "$600.00", "$750.00"]
    expect tab.attribute(css(".bar", text: "$200.00"), "style") == "height: 25%;"
    expect tab.attribute(css(".bar", text: "$600.00"), "style") == "height: 75%;"
    expect tab.is_visible("$2,400.00 in all, with $600.00 locked in")
    expect tab.is_visible("$150.00 each, for 3")
    expect tab.is_visible("It goes on up to $800.00 on Mar 13.")
  })
}

test "someone leaves second, moves up the line, and is released" with test_tabs {
  play(() => {
    party = locked_party()
    leave_at(party, party.cy, 300_00)
    tab = party.open(party.bo)
    tab.click("I can't make it")
    expect tab.texts(css(".figures dd")) == ["$300.00"]
    expect tab.texts(css(".kept li > *")) == ["Chalet", "$300.00"]
    expect tab.texts(css(".dropped li > *")) == ["Van", "$150.00"]
    expect tab.has_text(css(".card"), "You'd be No. 2 in line")

    tab.click("Leave at this price")
    expect tab.texts(css(".figures dd")) == ["$300.00", "No. 2"]
    expect tab.texts(css(".line .name")) == ["cy", "bo You"]
    expect tab.texts(css(".people .number")) == ["$600.00", "$300.00", "$300.00"]
    expect tab.texts(css(".people h2")) == ["Going (1)", "Waiting to be replaced (2)"]
    expect tab.texts(css(".turn")) == ["1", "2"]
    expect tab.texts(css(".line small")) == ["Left Mar 3", "Left Mar 3"]
    expect tab.texts(css(".last-day")) == ["Mar 2", "Mar 4"]
    expect tab.texts(css(".cost-total")) == ["$900.00", "$300.00"]
    expect tab.texts(css(".my-share")) == ["$300.00", "$0.00"]
    expect tab.texts(css(".cost-split")) == ["Shared by 3", "Shared by 1"]

    party.admit(joined("di"))
    expect becomes_true(5s, () => tab.texts(css(".figures dd")) == ["$300.00", "No. 1"])
    guest = joined("ed")
    party.clear_the_way(guest)
    ed = guest.open_tab("/join/{party.id}/{party.code}")
    expect ed.is_visible("You'd take over from bo, who would then owe nothing.")
    ed.click("Join the trip")
    expect becomes_true(5s, () => tab.has_text(css("body"), "you owe none of its costs"))
  })
}

test "if midnight passes while the screen is open, the traveler confirms again" with test_tabs {
  play(() => {
    party = party_of_three()
    move_clock(39h - 2m)
    tab = party.open(party.bo, "/leave")
    wait(2m)
    expect tab.is_visible("It was $0.00 when you opened this screen, and it's now $300.00.")
    tab.click("Leave at this price")
    expect becomes_true(1s, () => tab.has_text(css("body"), "Please confirm again."))
    expect debts(party) == "ann 40000, bo 40000, cy 40000"
    tab.click("Leave at this price")
    expect debts(party) == "ann 45000, cy 45000, bo 30000"
  })
}

test "if the price changes while the press is on its way, they confirm again" with test_tabs {
  play(() => {
    party = locked_party()
    tab = party.open(party.bo, "/leave")
    tab.set_network(:late_request(3s))
    tab.click("Leave at this price")
    rebook(party.ann, party.id, Booking { ..chalet, amount: 600 })
    expect becomes_true(10s, () => tab.has_text(css("body"), "Please confirm again."))
    tab.set_network(:ok)
    wait(5s)
    expect tab.texts(css(".figures dd")) == ["$200.00"]
    tab.click("Leave at this price")
    expect debts(party) == "ann 35000, cy 35000, bo 20000"
  })
}

test "if the price changes while they're signed out, they confirm again" with test_tabs {
  play(() => {
    party = party_of_three()
    tab = party.open(party.bo, "/leave")
    expect party.bo.post("/_calls/sign_out", "").status() == 204
    wait(1m)
    skip_days(2)
    sign_in_by_form(tab, "bo", "a-password")
    wait(3s)
    tab.click("Leave at this price")
    expect becomes_true(1s, () => tab.has_text(css("body"), "Please confirm again."))
    expect debts(party) == "ann 40000, bo 40000, cy 40000"
  })
}

test "someone leaves though the reply is lost, and later comes back" with test_tabs {
  play(() => {
    party = locked_party()
    leave_at(party, party.cy, 300_00)
    tab = party.open(party.bo, "/leave")
    tab.set_network(:lost_reply(1))
    tab.click("Leave at this price")
    expect becomes_true(45s, () => tab.is_visible("I can come after all"))
    wait(5s)
    expect not tab.has_text(css("body"), "already left")
    tab.click("I can come after all")
    expect tab.has_text(css(".card"), "You'd take your own place back")
    tab.click("Join the trip")
    expect debts(party) == "ann 45000, bo 45000, cy 30000"
  })
}

test "someone who leaves in time is told that they owe nothing" with test_tabs {
  play(() => {
    party = party_of_three()
    tab = party.open(party.bo, "/leave")
    tab.click("Leave at this price")
    expect tab.has_text(css("body"), "You've left this trip, and you owe none of its costs.")
    tab.click("Go to your trips")
    expect tab.texts(css(".trip-card .two-lines > *")) == ["You've left", "You owe nothing"]
  })
}

test "a trip's card says where its reader stands" with test_tabs {
  play(() => {
    party = locked_party()
    leave_at(party, party.cy, 300_00)
    summary = css(".trip-card .two-lines > *")
    expect party.bo.open_tab("/").texts(summary)
      == ["You're going, for $450.00", "Leaving costs $300.00 today, and $450.00 from Mar 5"]
    expect party.cy.open_tab("/").texts(summary)
      == ["You've left, and are held to $300.00", "You'll owe nothing as soon as someone new joins"]
    skip_days(25)
    expect party.ann.open_tab("/").texts(summary)
      == ["This trip is over", "Your share came to $450.00"]
    expect party.open(party.cy).texts(css(".figures dd")) == ["$300.00"]
  })
}

test "someone whose share falls to nothing keeps their turn, and uses up a newcomer"
    with test_tabs {
  play(() => {
    (party, di) = (party_without_bo(), joined("di"))
    rebook(party.ann, party.id, Booking { ..chalet, amount: 0.01 })
    expect debts(party) == "ann 15001, cy 15000, bo 0"
    expect party.open(party.bo).texts(css(".figures dd")) == ["$0.00", "No. 1"]
    expect party.invitation_to(di).needs_approval and party.offer_to(di).terms.releases == "bo"
    party.admit(di)
    expect debts(party) == "ann 10001, di 10000, cy 10000"
  })
}

test "the organizer's leave screen says to hand over first, and has no button" with test_tabs {
  play(() => {
    party = party_of_three()
    tab = party.open(party.ann, "/leave")
    expect tab.is_visible("To leave, first make someone else the organizer.")
    expect not tab.is_visible("Leave at this price") and not tab.is_visible("I can't make it")
  })
}
