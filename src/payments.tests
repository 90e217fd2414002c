import calls { ExportCall }
import tasks
import server/scenarios { TestClient, kill, start }
import ./history
import ./joining { Party, party_of_three }
import ./leaving { leave_at }
import ./main { play }
import ./organizing

with scenarios

pub fn sending(party: Party, sender: Str, receiver: Str, amount: Amount) -> ExportCall<()> {
  Server.payments.record(party.id, party.id_of(sender), party.id_of(receiver), amount)
}

// The id of the first unconfirmed payment that they're shown.
pub fn awaited(party: Party, member: TestClient) -> Text {
  member.send(Server.payments.list(party.id, false, 1)).rows[0].id
}

// The payments that they're shown, in cents. Those that are unconfirmed come first, with a "?".
pub fn seen_by(party: Party, member: TestClient) -> Text {
  [(false, "?"), (true, "")]
    .flat_map(((is_confirmed, mark)) => {
      rows = member.send(Server.payments.list(party.id, is_confirmed, 1)).rows
      rows.map(it => Text("{it.transfer.sender}>{it.transfer.receiver} {it.transfer.amount}{mark}"))
    })
    .join(", ")
}

pub fn line_count(party: Party) -> Int {
  party.ann.send(Server.history.newest(party.id, none)).lines.size
}

test "a payment counts at once if its receiver records it, or an organizer who didn't send it" {
  play(() => {
    party = party_of_three()
    party.bo.send(sending(party, "bo", "cy", 1))
    party.cy.send(sending(party, "bo", "cy", 2))
    party.ann.send(sending(party, "bo", "cy", 3))
    party.ann.send(sending(party, "ann", "bo", 4))
    expect party.cy.send(sending(party, "bo", "ann", 5)) fails e and e.kind is :forbidden
    expect party.ann.send(sending(party, "ann", "ann", 6)) fails e
      and e.message == "Choose two different people."
    expect party.ann.send(Server.payments.record(party.id, "nobody", party.id_of("ann"), 7)) fails e
      and e.message == "They were never on this trip."
    expect seen_by(party, party.ann) == "ann>bo 400?, bo>cy 100?, bo>cy 300, bo>cy 200"
    expect seen_by(party, party.cy) == "bo>cy 100?, ann>bo 400?, bo>cy 300, bo>cy 200"
  })
}

test "a sender who becomes the organizer still can't confirm, and nor can the last organizer" {
  play(() => {
    party = party_of_three()
    party.bo.send(sending(party, "bo", "cy", 1))
    party.ann.send(Server.organizing.hand_over(party.id, party.id_of("bo")))
    payment = awaited(party, party.bo)
    for member in [party.ann, party.bo] {
      expect member.send(Server.payments.confirm(party.id, payment)) fails e
        and e.kind is :forbidden
    }

    expect party.ann.send(Server.payments.cancel(party.id, payment)) fails e
      and e.kind is :forbidden
  })
}

test "of two who confirm and two who cancel at the same time, one side wins, once and for good" {
  play(() => {
    party = party_of_three()
    party.bo.send(sending(party, "bo", "cy", 1))
    (payment, lines) = (awaited(party, party.bo), line_count(party))
    (yes, no) =
      (Server.payments.confirm(party.id, payment), Server.payments.cancel(party.id, payment))
    racing = [(party.ann, yes), (party.bo, no), (party.cy, yes), (party.cy, no)]
    are_done = simulate(only: [], () => {
      tasks.map_index(4, i => racing[i].0.post_call(racing[i].1).status() == 200)
    })

    is_confirmed = are_done[0]
    expect are_done == [is_confirmed, not is_confirmed, is_confirmed, not is_confirmed]
    kill()
    start([])
    expect seen_by(party, party.bo) == if is_confirmed { "bo>cy 100" } else { "" }
    expect line_count(party) == lines + 1
  })
}

test "someone who has gone handles their own payments, and can't tell that there are others" {
  play(() => {
    party = party_of_three()
    party.cy.send(sending(party, "cy", "ann", 1))
    cys = awaited(party, party.cy)
    (to_bo, from_bo) = (sending(party, "ann", "bo", 2), sending(party, "bo", "cy", 3))
    leave_at(party, party.bo, 0)
    party.ann.send(to_bo)
    party.bo.send(from_bo)
    expect seen_by(party, party.bo) == "ann>bo 200?, bo>cy 300?"
    party.bo.send(Server.payments.confirm(party.id, awaited(party, party.bo)))
    party.bo.send(Server.payments.cancel(party.id, awaited(party, party.bo)))
    expect seen_by(party, party.bo) == "ann>bo 200"
    for guess in [cys, "none"] {
      for call in [
        Server.payments.confirm(party.id, guess),
        Server.payments.cancel(party.id, guess),
      ] {
        expect party.bo.send(call) fails e and e.message == "There's no such payment."
      }
    }
  })
}

test "each person records up to 500 payments, which come in pages" {
  set_time_limit(2m)
  play(() => {
    party = party_of_three()
    party.bo.send(sending(party, "bo", "cy", 10_000_000))
    call = sending(party, "bo", "cy", 0.01)
    for _ in 1..500 { party.bo.send(call) }
    last = party.cy.send(Server.payments.list(party.id, false, 21))
    expect (last.number, last.rows.size) == (20, 25)
      and last.rows.last()?.transfer.amount == 10_000_000_00
    party.bo.send(Server.payments.cancel(party.id, awaited(party, party.bo)))
    expect party.bo.send(call) fails e and e.message.contains("up to 500 payments")
    party.cy.send(call)
  })
}
