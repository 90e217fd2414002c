import calls { Seen }
import tasks
import server/scenarios { TestClient, kill, start, stored_rows }
import ./costs
import ./event { Guest }
import ./history
import ./joining
import ./main { play }
import ./organizing
import ./scenes/party {
  Party, cost_named, debts, leave_at, party_of_three, party_without_bo, planned_by, skip_days,
}
import ./scenes/users { joined, joined_as }
import ./shares
import ./trips

with scenarios

const bo_is_held = "ann 45000, cy 45000, bo 30000"

fn requests_seen_by(party: Party, member: TestClient) -> List<Text> {
  member.send(Server.requests.list(party.id)).map(it => "{it.name} {it.address} {it.status.name}")
}

fn history_of(party: Party) -> List<history.ListedEvent> {
  party.cy.send(Server.history.newest(party.id, none)).lines
}

fn expect_kept_out(party: Party, guest: TestClient) {
  before = debts(party)
  expect guest.send(party.joining_call(guest)) fails e
    and e.message.contains("organizer's approval")
  expect debts(party) == before
}

test "a leaver can't release themselves with a second account" {
  play(() => {
    (party, second) = (party_without_bo(), joined_as("bo2", "Robert"))
    expect_kept_out(party, second)
    party.ask(second)
    expect_kept_out(party, second)
    expect requests_seen_by(party, party.ann) == ["Robert bo2@example.com unanswered"]
    for member in [party.bo, party.cy] {
      expect requests_seen_by(party, member).is_empty()
      expect member.send(party.answering_call(second, true)) fails e and e.kind is :forbidden
    }

    expect second.send(party.answering_call(second, true)) fails e and e.kind is :not_found
    party.decline(second)
    expect party.invitation_to(second).request == :declined
    party.ask(second)
    expect party.invitation_to(second).request == :declined
    expect_kept_out(party, second)
    expect debts(party) == bo_is_held
  })
}

test "asking and approving change nothing until the guest joins" {
  play(() => {
    (party, di) = (party_without_bo(), joined("di"))
    party.ask(di)
    for is_approved in [false, true] {
      if is_approved { party.approve(di) }
      expect di.send(Server.history.newest(party.id, none)) fails e and e.kind is :not_found
      expect di.send(Server.shares.payers(party.id)) fails e and e.kind is :not_found
      expect di.send(Server.trips.mine()).is_empty() and debts(party) == bo_is_held
    }

    terms = party.offer_to(di).terms
    expect (terms.total, terms.locked) == (400_00, 300_00)
    di.send(party.joining_call(di))
    expect debts(party) == "ann 40000, di 40000, cy 40000"
    expect history_of(party)[..3].map(it => it.deed)
      == [:joined("bo"), :approved(Guest { name: "di", is_new: true }), :left(300_00)]
  })
}

test "an approval holds no place, and is good for whichever is next" {
  play(() => {
    (party, di, ed) = (party_without_bo(), joined("di"), joined("ed"))
    leave_at(party, party.cy, 300_00)
    for guest in [ed, di] { party.ask(guest) }
    for guest in [di, ed] {
      party.approve(guest)
      terms = party.offer_to(guest).terms
      expect terms.releases == "bo" and terms.total == 450_00
    }

    expect requests_seen_by(party, party.ann)
      == ["ed ed@example.com approved", "di di@example.com approved"]
    eds_press = party.joining_call(ed)
    di.send(party.joining_call(di))
    expect ed.send(eds_press) fails e and e.code == "changed_elsewhere"
    terms = party.offer_to(ed).terms
    expect terms.releases == "cy" and terms.total == 400_00
    ed.send(party.joining_call(ed))
    expect debts(party) == "ann 40000, di 40000, ed 40000"
  })
}

test "the organizer can change an answer until the guest joins, and each change adds a line" {
  play(() => {
    (party, di) = (party_without_bo(), joined("di"))
    party.ask(di)
    (approving, named) = (party.answering_call(di, true), Guest { name: "di", is_new: true })
    party.approve(di)
    party.decline(di)
    expect_kept_out(party, di)
    for _ in 0..2 { party.approve(di) }
    expect history_of(party)[..4].map(it => it.deed)
      == [:approved(named), :declined(named), :approved(named), :left(300_00)]
    di.send(party.joining_call(di))
    expect party.ann.send(approving) fails e and e.message.starts_with("That request is gone.")
  })
}

test "coming back needs no approval, and nor does joining while nobody is in line" {
  play(() => {
    (party, di) = (party_without_bo(), joined("di"))
    party.ask(di)
    party.decline(di)
    party.bo.send(party.joining_call(party.bo))
    terms = party.offer_to(di).terms
    expect (terms.total, terms.locked) == (300_00, 225_00)
    di.send(party.joining_call(di))
    expect requests_seen_by(party, party.ann).is_empty()
  })
}

test "joining uses up a request, and someone who was released has to ask too" {
  play(() => {
    (party, di) = (party_without_bo(), joined("di"))
    party.admit(di)
    leave_at(party, di, 300_00)
    expect_kept_out(party, party.bo)
    party.admit(party.bo)
    expect history_of(party)[..2].map(it => it.deed)
      == [:joined("di"), :approved(Guest { name: "bo", is_new: false })]
    leave_at(party, party.cy, 300_00)
    expect party.invitation_to(di).request is none
    expect_kept_out(party, di)
  })
}

test "nobody asks without the link, without a need to, or after the trip" {
  play(() => {
    (party, di) = (party_of_three(), joined("di"))
    expect party.ask(di) fails e and e.message.contains("no need to ask")
    skip_days(2)
    leave_at(party, party.bo, 300_00)
    for member in [party.ann, party.bo, party.cy] {
      expect party.ask(member) fails e and e.message.contains("no need to ask")
    }

    expect di.send(Server.requests.ask(party.id, party.id)) fails e and e.kind is :not_found
    skip_days(25)
    expect party.ask(di) fails e and e.message.starts_with("This trip is over")
    expect requests_seen_by(party, party.ann).is_empty()
  })
}

// Returns the party with its new link.
fn replace_link(party: Party) -> Party {
  party.ann.send(Server.organizing.replace_link(party.id))
  Party { ..party, code: party.ann.send(Server.joining.link_code(party.id)) }
}

test "a new link clears an approval, and a new organizer takes over the requests" {
  play(() => {
    (first, di) = (party_without_bo(), joined("di"))
    first.clear_the_way(di)
    party = replace_link(first)
    expect first.ask(di) fails e and e.kind is :not_found
    expect party.invitation_to(di).request is none
    expect_kept_out(party, di)

    party.ask(di)
    approving = party.answering_call(di, true)
    party.ann.send(Server.organizing.hand_over(party.id, party.id_of("cy")))
    expect requests_seen_by(party, party.ann).is_empty()
    expect party.ann.send(approving) fails e and e.kind is :forbidden
    expect requests_seen_by(party, party.cy) == ["di di@example.com unanswered"]
    party.cy.send(approving)
    di.send(party.joining_call(di))
  })
}

test "a request and its approval count on just their own trip" {
  play(() => {
    (party, second) = (party_without_bo(), joined_as("bo2", "Robert"))
    party.ask(second)
    guest = copy party.ann.send(Server.requests.list(party.id))[0].id
    bos_trip = planned_by(party.bo)
    expect party.bo.send(Server.requests.list(bos_trip)).is_empty()
    expect party.bo.send(Server.requests.answer(bos_trip, guest, true)) fails e
      and e.kind is :not_found
    party.bo.send(Server.organizing.replace_link(bos_trip))
    expect requests_seen_by(party, party.ann) == ["Robert bo2@example.com unanswered"]
  })
}

test "a trip holds 50 requests, answered or not, until its link is replaced" {
  set_time_limit(2m)
  play(() => {
    party = party_without_bo()
    guests = List.filled_by(51, i => joined("guest{i}"))
    for guest in guests[..50] { party.ask(guest) }
    party.approve(guests[0])
    party.decline(guests[1])
    expect party.ask(guests[50]) fails e and e.message.contains("already has 50 requests")
    party.ask(guests[49])
    expect requests_seen_by(party, party.ann).size == 50

    replace_link(party).ask(guests[50])
    expect requests_seen_by(party, party.ann) == ["guest50 guest50@example.com unanswered"]
  })
}

test "a deleted trip leaves no request behind" {
  play(() => {
    party = party_without_bo()
    party.ask(joined("di"))
    party.ann.send(
      Server.costs.remove(party.id, Seen.of(cost_named(party.ann, party.id, "Chalet")))
    )
    leave_at(party, party.cy, 0)
    expect stored_rows("requests").size == 1
    party.ann.send(Server.organizing.delete(party.id))
    expect stored_rows("requests").is_empty()
  })
}

test "a guest's join races the organizer's change of mind, and just one succeeds" {
  play(() => {
    (party, di) = (party_without_bo(), joined("di"))
    party.clear_the_way(di)
    callers = [copy di, copy party.ann]
    racing = [party.joining_call(di), party.answering_call(di, false)]
    statuses =
      simulate(only: [], () => tasks.map_index(2, i => callers[i].post_call(racing[i]).status()))
    expect statuses.count(status => status == 200) == 1
    expect debts(party)
      == if statuses[0] == 200 { "ann 40000, di 40000, cy 40000" } else { bo_is_held }
  })
}

test "a request and its answer outlast a crash" {
  play(() => {
    (party, di) = (party_without_bo(), joined("di"))
    party.clear_the_way(di)
    kill()
    start([])
    expect requests_seen_by(party, party.ann) == ["di di@example.com approved"]
  })
}
