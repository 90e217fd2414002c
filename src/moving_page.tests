// Moving a trip, as its organizer sees it in Settings.
import test_tabs { BrowserTab, css }
import server/scenarios { becomes_true, wait }
import ./cost { Booking }
import ./main { play }
import ./scenes/party { april_dates, dates, event_count, locked_party, open_party, rebook }
import ./scenes/samples { march, van }

with scenarios

// What the form says about the day that's in it.
fn outcome(tab: BrowserTab) -> List<Text> { tab.texts(css(".move [role=status] :is(p, small)")) }

test "two screens show the new dates and move the trip once, and the old way moves no cost"
    with test_tabs {
  play(() => {
    party = open_party()
    expect not party.open(party.bo, "/settings").is_visible("Move the trip")
    (first, second) = (party.open(party.ann, "/settings"), party.open(party.ann, "/settings"))
    events = event_count(party)
    for tab in [first, second] {
      tab.type("New first day", "2027-04-03")
      expect outcome(tab)
        == ["Apr 3, 2027 – Apr 10, 2027, 14 days later", "Cancel by Mar 24", "Cancel by Mar 28"]
    }

    expect event_count(party) == events
    first.click("Move to these dates")
    expect first.is_visible("Apr 3 – Apr 10, 2027") and first.value("New first day") == ""
    expect becomes_true(5s, () => outcome(second) == ["The trip already starts on that day."])
    second.click("Move to these dates")
    expect dates(party) == april_dates and event_count(party) == events + 1

    expect first.value("First day") == "2027-04-03"
    first.type("Last day", "2027-04-12")
    first.click("Save")
    expect dates(party) == "2027-04-03 to 2027-04-12: Chalet 2027-03-24, Van 2027-03-28"
  })
}

test "the form says why a day would be refused, and won't send it" with test_tabs {
  play(() => {
    party = open_party()
    (tab, before) = (party.open(party.ann, "/settings"), dates(party))
    for (day, reason) in [
      ("2027-03-02", "Choose today or a later day."),
      ("2027-03-12", "That would lock Chalet in at once. Choose a later day."),
      ("2999-12-28", "That would take the trip past the year 2999."),
      ("3000-01-01", "That would take the trip past the year 2999."),
    ] {
      tab.type("New first day", day)
      expect outcome(tab) == [reason] and tab.is_disabled("Move to these dates")
    }

    tab.type("New first day", "2027-03-13")
    expect outcome(tab)
      == ["Mar 13, 2027 – Mar 20, 2027, 7 days earlier", "Cancel by Mar 3", "Cancel by Mar 7"]
    expect tab.is_enabled("Move to these dates") and dates(party) == before
  })
}

test "the form shows that a locked cost stays, and a move goes by the dates at saving"
    with test_tabs {
  play(() => {
    party = locked_party()
    tab = party.open(party.ann, "/settings")
    tab.type("New first day", "2028-02-26")
    expect outcome(tab)[1..] == ["Stays at Mar 2", "Cancel by Feb 10, 2028"]
    tab.set_network(:late_request(5s))
    tab.click("Move to these dates")
    rebook(party.ann, party.id, Booking { ..van, last_day: march(14) })
    wait(20s)
    expect dates(party) == "2028-02-26 to 2028-03-04: Chalet 2027-03-02, Van 2028-02-20"
  })
}

test "a move that has since come to lock a cost is refused at saving" with test_tabs {
  play(() => {
    party = open_party()
    tab = party.open(party.ann, "/settings")
    tab.type("New first day", "2027-03-13")
    tab.set_network(:late_request(5s))
    tab.click("Move to these dates")
    rebook(party.ann, party.id, Booking { ..van, last_day: march(9) })
    wait(20s)
    expect outcome(tab) == ["That would lock Van in at once. Choose a later day."]
    expect dates(party) == "2027-03-20 to 2027-03-27: Van 2027-03-09, Chalet 2027-03-10"
  })
}
