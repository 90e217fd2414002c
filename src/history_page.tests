// A trip's history, as people read it on the page.
import calls { Edit, Seen }
import test_tabs { css }
import server/scenarios
import ./cost { Booking }
import ./costs
import ./history
import ./main { play }
import ./moving
import ./organizing
import ./scenes/money { sending }
import ./scenes/party { cost_named, leave_at, locked_party, party_of_three, rebook }
import ./scenes/samples { march, ski_week, van }
import ./scenes/users { joined }
import ./trip { Plan }

with scenarios

test "the history tells who left, who released whom and how costs changed" with test_tabs {
  play(() => {
    party = locked_party()
    leave_at(party, party.cy, 300_00)
    leave_at(party, party.bo, 300_00)
    party.admit(joined("di"))
    party.admit(party.bo)
    rebook(party.ann, party.id, Booking { ..van, amount: 40, pricing: :per_person })
    party.ann.send(Server.costs.remove(party.id, Seen.of(cost_named(party.ann, party.id, "Van"))))

    tab = party.open(party.bo)
    tab.click("History")
    expect tab.texts(css(".deed")).reversed() == [
      "ann started the trip",
      "ann added Van",
      "ann added Chalet",
      "bo joined",
      "cy joined",
      "cy left, owing $300.00",
      "bo left, owing $300.00",
      "ann approved a request from a guest named di",
      "di joined, and released cy",
      "bo came back",
      "ann changed Van",
      "ann removed Van",
    ]
    expect tab.is_visible("Now $40.00 each, cancel by Mar 4. It was $300.00, cancel by Mar 4.")
    expect party.cy.send(Server.history.newest(party.id, none)) fails e and e.kind is :forbidden
  })
}

test "the history gives a trip's new destination" with test_tabs {
  play(() => {
    party = party_of_three()
    edited = Edit.of(ski_week, Plan { ..ski_week, destination: "Zermatt" })
    _ = party.ann.send(Server.organizing.change_plan(party.id, edited))
    expect party.open(party.bo, "/history").texts(css(".history small"))[0]
      == "Ski week, Zermatt, Mar 20, 2027 – Mar 27, 2027"
  })
}

test "a move's line gives the days, the direction and the new dates" with test_tabs {
  play(() => {
    party = party_of_three()
    for day in [24, 23] { party.ann.send(Server.moving.move(party.id, march(day))) }
    tab = party.open(party.bo, "/history")
    expect tab.texts(css(".deed"))[..2]
      == ["ann moved the trip 1 day earlier", "ann moved the trip 4 days later"]
    expect tab.texts(css(".history small"))[..2]
      == ["Mar 23, 2027 – Mar 30, 2027", "Mar 24, 2027 – Mar 31, 2027"]
  })
}

test "a change to any one part of a plan shows in the history" with test_tabs {
  play(() => {
    party = party_of_three()
    for plan in [
      Plan { ..ski_week, name: "Spa week" },
      Plan { ..ski_week, destination: "" },
      Plan { ..ski_week, starts: march(21) },
      Plan { ..ski_week, ends: march(28) },
    ] {
      for step in [Edit.of(ski_week, plan), Edit.of(plan, ski_week)] {
        _ = party.ann.send(Server.organizing.change_plan(party.id, step))
      }

      details = party.open(party.bo, "/history").texts(css(".history small"))
      expect details[0] != details[1]
    }
  })
}

test "the 51st newest line is on a second page, which links back to the first" with test_tabs {
  play(() => {
    party = party_of_three()
    for _ in 0..46 { party.ann.send(Server.organizing.replace_link(party.id)) }
    tab = party.open(party.ann, "/history")
    expect tab.texts(css(".deed"))
      == List.filled(46, Text("ann replaced the invitation link"))
        + ["cy joined", "bo joined", "ann added Chalet", "ann added Van"]
    expect tab.is_visible("Older") and not tab.is_visible("Newest")
    tab.click("Older")
    expect tab.texts(css(".deed")) == ["ann started the trip"]
    expect tab.is_visible("Newest") and not tab.is_visible("Older")
  })
}

test "the history tells of a new name, a payment that counted, a free exit and a handover"
    with test_tabs {
  play(() => {
    party = party_of_three()
    renaming = Edit.of(van, Booking { ..van, title: "Minibus" })
    _ = party.ann.send(
      Server.costs.change(party.id, cost_named(party.ann, party.id, "Van").id, renaming)
    )
    party.ann.send(sending(party, "bo", "ann", 50))
    leave_at(party, party.cy, 0)
    party.ann.send(Server.organizing.hand_over(party.id, party.id_of("bo")))
    tab = party.open(party.ann, "/history")
    expect tab.texts(css(".deed"))[..4] == [
      "ann made bo the organizer",
      "cy left, owing nothing",
      "ann recorded $50.00 from bo to ann",
      "ann changed Van to Minibus",
    ]
    expect tab.texts(css(".history li:nth-child(3) small")) == ["It counted at once."]
  })
}
