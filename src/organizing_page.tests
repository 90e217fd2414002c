// The organizer's controls, in Settings.
import test_tabs { css }
import server/scenarios
import ./costs
import ./joining
import ./main { play }
import ./scenes/party { booked_by, party_of_three }
import ./scenes/samples { march, van }
import ./scenes/users { joined }

with scenarios

test "the organizer edits the plan, replaces the link and hands over" with test_tabs {
  play(() => {
    party = party_of_three()
    tab = party.open(party.ann)
    expect not tab.is_visible("I can't make it")
    tab.click("Settings")
    tab.type("Name", "Spa day")
    tab.type("First day", "2027-03-03")
    tab.type("Last day", "2027-03-03")
    tab.click("Save")
    expect tab.is_visible("The trip can't end before the last day to cancel Van.")
    tab.type("Last day", "2027-03-04")
    tab.click("Save")
    expect tab.texts(css("h1")) == ["Spa day"]

    tab.click("Replace the link")
    tab.click("Replace")
    (di, new_code) = (joined("di"), Text(tab.value("Invitation link").cut_last('/').1 else ""))
    expect di.send(Server.joining.invitation(party.id, party.code)) fails e and e.kind is :not_found
    expect di.send(Server.joining.invitation(party.id, new_code)).trip.plan.ends == march(4)

    tab.type("New organizer", party.id_of("bo"))
    tab.click("Hand over")
    tab.click("Yes, hand it over")
    expect tab.is_visible("I can't make it") and not tab.is_visible("Settings")
    party.bo.send(Server.costs.add(party.id, van))
  })
}

test "an organizer deletes a trip that nobody has joined" with test_tabs {
  play(() => {
    ann = joined("ann")
    tab = ann.open_tab("/trips/{booked_by(ann)}/settings")
    tab.click("Delete this trip")
    tab.click("Delete")
    expect tab.is_visible("No trips yet")
  })
}

test "a traveler who opens Settings is told who can change the trip" with test_tabs {
  play(() => {
    party = party_of_three()
    tab = party.open(party.bo, "/settings")
    expect tab.is_visible("Only the organizer, ann, can change this trip.")
  })
}
