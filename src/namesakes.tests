// People who share a name, in each of the server's replies.
import server/scenarios { TestClient }
import ./account
import ./history
import ./joining
import ./main { play }
import ./model { Spelling, drawn, shown_names }
import ./organizing
import ./scenes/money { pay_supplier, seen_by, sending }
import ./scenes/party { Party, debts, locked_party, party_of_three }
import ./scenes/users { joined_as }
import ./shares
import ./suppliers
import ./trips

with scenarios

test "a second Cy is told apart from the first" {
  play(() => {
    party = party_of_three()
    party.admit(joined_as("bo2", "cy"))
    expect debts(party) == "ann 30000, bo 30000, cy 30000, cy (2) 30000"
  })
}

// Reads a traveler's name from each reply that has it. They end up alone in line.
fn expect_shown_as(party: Party, member: TestClient, name: Str) {
  me = member.send(Server.shares.payers(party.id)).first_where(payer => payer.is_me)
    else panic("they're going")
  expect me.name == name

  member.send(sending(party, name, "ann", 1))
  expect seen_by(party, party.bo).starts_with("{name}>ann 100?")
  pay_supplier(party, "Chalet", name, 1)
  expect party.bo.send(Server.suppliers.list(party.id))[0].outlays[0].name == name
  pay_supplier(party, "Chalet", name, 0)
  party.ann.send(Server.organizing.hand_over(party.id, me.id))
  expect party.bo.send(Server.trips.heading(party.id)).organizer_name == name
  expect party.bo.send(Server.joining.invitation(party.id, party.code)).trip.organizer_name == name

  member.send(Server.organizing.hand_over(party.id, party.id_of("ann")))
  lines = party.bo.send(Server.history.newest(party.id, none)).lines
  expect lines[0].name == name
  expect lines[1].deed == :handed_over(name)
    and lines[2].deed == :paid_supplier(name, "Chalet", 1_00, 0)
  party.come_or_go(member)
}

type Spellings = List<Spelling> where 2 <= it.size <= 5

test "everyone has a name of their own, in every reply and for good" (spellings: Spellings) {
  play(() => {
    party = locked_party()
    typed = spellings.map(spelling => Text(spelling.text))
    shown = shown_names(["ann", "bo", "cy"] + typed)[3..]
    guests = List.filled_by(typed.size, i => joined_as("guest{i}", typed[i]))

    // Each releases the one before, and they all come round twice.
    var in_line: Text? = none
    for turn in 0..2 * guests.size {
      i = turn % guests.size
      expect party.offer_to(guests[i]).terms.releases == in_line
      party.admit(guests[i])
      expect party.bo.send(Server.history.newest(party.id, none)).lines[0].deed == :joined(in_line)
      expect_shown_as(party, guests[i], shown[i])
      expect guests[i].send(Server.account.my_name()) == drawn(typed[i])
      in_line = shown[i]
    }
  })
}
