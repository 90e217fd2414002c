// Asking for a place, and answering, as people see them on the page.
import test_tabs { BrowserTab, css }
import server/scenarios { becomes_true }
import ./main { play }
import ./scenes/party { debts, leave_at, party_without_bo }
import ./scenes/users { joined, joined_as }

with scenarios

fn expect_soon(tab: BrowserTab, text: Str) {
  expect becomes_true(5s, () => tab.has_text(css("body"), text))
}

test "a guest asks, is declined and then approved, and joins" with test_tabs {
  play(() => {
    party = party_without_bo()
    ann = party.open(party.ann)
    expect not ann.is_visible("Requests for a place")
    di = joined("di").open_tab("/join/{party.id}/{party.code}")
    expect di.texts(css(".figures dd")) == ["$400.00", "$300.00"]
    expect di.is_visible("You'd take over from bo, who would then owe nothing.")
    expect di.has_text(css(".request"), "the organizer will see your email address")
    expect not di.is_visible("Join the trip")

    di.click("Ask for this place")
    expect_soon(di, "The organizer hasn't answered your request yet.")
    expect not di.is_visible("Join the trip") and not di.is_visible("Ask for this place")
    expect_soon(ann, "Requests for a place")
    expect ann.texts(css(".guest > *")) == ["di", "di@example.com"]
    expect ann.texts(css(".requests .badge")) == ["Unanswered"]

    ann.click("Decline di@example.com")
    expect ann.texts(css(".requests .badge")) == ["Declined"]
    expect_soon(di, "The organizer has declined your request.")
    expect not di.is_visible("Join the trip") and not di.is_visible("Ask for this place")

    ann.click("Approve di@example.com")
    expect ann.texts(css(".requests .badge")) == ["Approved"]
    expect_soon(di, "The organizer has approved your request.")
    di.click("Join the trip")
    expect di.texts(css(".people .name")) == ["ann", "di You", "cy"]
    expect becomes_true(5s, () => not ann.is_visible("Requests for a place"))
  })
}

test "only the organizer sees an address, or a mark for an unanswered request" with test_tabs {
  set_time_limit(2m)
  play(() => {
    (party, di, ed) = (party_without_bo(), joined("di"), joined("ed"))
    for guest in [di, ed] { party.ask(guest) }
    mark = css(".trip-card .badge")
    expect party.ann.open_tab("/").texts(mark) == ["2 requests to answer"]
    party.decline(di)
    expect party.ann.open_tab("/").texts(mark) == ["1 request to answer"]
    for member in [party.bo, party.cy] {
      expect member.open_tab("/").count(mark) == 0
      for screen in ["", "/history"] {
        expect not party.open(member, screen).screen().contains("@")
      }
    }

    party.approve(ed)
    expect party.ann.open_tab("/").count(mark) == 0
  })
}

test "an approved guest whose place has been taken confirms the next one" with test_tabs {
  play(() => {
    (party, guest) = (party_without_bo(), joined("ed"))
    leave_at(party, party.cy, 300_00)
    party.clear_the_way(guest)
    ed = guest.open_tab("/join/{party.id}/{party.code}")
    party.admit(joined("di"))
    expect_soon(ed, "You'd take over from cy")
    ed.click("Join the trip")
    expect_soon(ed, "This offer has changed.")
    expect debts(party) == "ann 45000, di 45000, cy 30000"
    ed.click("Join the trip")
    expect debts(party) == "ann 40000, di 40000, ed 40000"
  })
}

test "a guest who was declined can join once nobody is in line" with test_tabs {
  play(() => {
    (party, guest) = (party_without_bo(), joined("di"))
    party.ask(guest)
    party.decline(guest)
    party.admit(party.bo)
    di = guest.open_tab("/join/{party.id}/{party.code}")
    expect di.texts(css(".request")) == [
      "The organizer has declined your request. Nobody is in line now, so you need no approval.",
    ]
    di.click("Join the trip")
    expect debts(party) == "ann 30000, bo 30000, cy 30000, di 30000"
  })
}

test "an answer in the history doesn't mistake a guest for a traveler of that name" with test_tabs {
  play(() => {
    (party, namesake) = (party_without_bo(), joined_as("other", "cy"))
    party.admit(namesake)
    leave_at(party, namesake, 300_00)
    party.admit(party.bo)
    leave_at(party, party.cy, 300_00)
    party.ask(namesake)
    party.decline(namesake)
    expect party.open(party.ann).texts(css(".guest > *")) == ["cy (2)", "other@example.com"]
    deeds = party.open(party.cy, "/history").texts(css(".deed")).reversed()
    expect deeds.filter(deed => deed.contains("request")) == [
      "ann approved a request from a guest named cy",
      "ann approved a request from bo",
      "ann declined a request from cy (2)",
    ]
  })
}

const imitation_warning = "may imitate another"

// Whether each request in the list warns the organizer.
fn warnings(tab: BrowserTab) -> List<Bool> {
  tab.texts(css(".requests li")).map(row => row.contains(imitation_warning))
}

test "the organizer is warned of a look-alike address, and can still answer it" with test_tabs {
  play(() => {
    party = party_without_bo()
    addresses: List<Text> = [
      "di@example.com",
      "di@ex\u{430}mple.com",
      "d\u{456}@example.com",
      "di.o'neil+ski@example.com",
    ]
    for address in addresses { party.ask(joined_as(address, "Di")) }
    ann = party.open(party.ann)
    expect warnings(ann) == [false, true, true, false]
    for (button, status) in [("Approve", "Approved"), ("Decline", "Declined")] {
      for address in addresses { ann.click("{button} {address}") }
      expect ann.texts(css(".requests .badge")) == List.filled(4, Text(status))
      expect warnings(ann) == [false, true, true, false]
    }
  })
}

// Plain characters, and then some from each length of UTF-8. U+212A is a K once it's normalized.
table Letter | character: Char {
  latin      | 'a'
  digit      | '1'
  accented   | 'é'
  long_s     | '\u{17f}'
  greek      | '\u{3bf}'
  armenian   | '\u{585}'
  kelvin     | '\u{212a}'
  full_width | '\u{ff45}'
  math       | '\u{1d5ba}'
}

test "a request warns just if some part of its address isn't ASCII" with test_tabs {
  at = each(0, 2, 3, 6, 14)
  play(() => {
    (party, plain) = (party_without_bo(), "di@example.com")
    for letter in Letter.all {
      party.ask(joined_as("{plain[..at]}{letter.character}{plain[at..]}", "Di"))
    }

    expect warnings(party.open(party.ann)) == Letter.all.map(it => it.character > '\u{7f}')
  })
}
