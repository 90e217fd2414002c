import server/scenarios
import ./cost { Booking }
import ./costs
import ./history
import ./main { play }
import ./scenes/party { debts, leave_at, locked_party, party_of_three, rebook, skip_days }
import ./scenes/samples { march, sample_trip, van }
import ./scenes/users { joined }
import ./sheet { sheet_of }
import ./trips

test "a guest is offered their share as it would be, and joins only once" with scenarios {
  play(() => {
    (party, di) = (locked_party(), joined("di"))
    expect party.offer_to(di).terms
      == Terms { total: 300_00, locked: 225_00, releases: none, is_own_place: false }
    call = party.joining_call(di)
    di.send(call)
    expect di.send(Server.costs.list(party.id)).map(it => it.my_share) == [225_00, 75_00]
    expect di.send(call) fails e and e.message == "You're already on this trip."
  })
}

test "nobody joins on terms that have changed" with scenarios {
  play(() => {
    (party, di) = (party_of_three(), joined("di"))
    call = party.joining_call(di)
    if each(true, false) {
      skip_days(2)
    } else {
      rebook(party.ann, party.id, Booking { ..van, amount: 400 })
    }

    expect di.send(call) fails e and e.message.starts_with("This offer has changed.")
    expect di.send(Server.trips.mine()).is_empty()
  })
}

test "someone who is released just before they come back is asked again" with scenarios {
  play(() => {
    party = party_of_three()
    skip_days(4)
    leave_at(party, party.bo, 400_00)
    leave_at(party, party.cy, 400_00)
    coming_back = party.joining_call(party.bo)
    party.admit(joined("di"))
    expect party.bo.send(coming_back) fails e and e.code == "changed_elsewhere"
    expect debts(party) == "ann 40000, di 40000, cy 40000"
  })
}

test "joining does just what the offer said, whoever has come or gone since" with scenarios {
  (guest, others) = (each(0..4), [each(0..4), each(0..4)])
  play(() => {
    party = party_of_three()
    friends = [copy party.bo, copy party.cy, joined("di"), joined("ed")]
    skip_days(4)
    for leaver in friends[..2] { party.come_or_go(leaver) }
    (offer, call) = (party.offer_to(friends[guest]), party.joining_call(friends[guest]))
    for who in others {
      if who != guest { party.come_or_go(friends[who]) }
    }

    party.clear_the_way(friends[guest])
    is_same_offer = party.offer_to(friends[guest]) == offer
    expect (friends[guest].post_call(call).status() == 200) == is_same_offer
    if is_same_offer {
      deed = copy party.ann.send(Server.history.newest(party.id, none)).lines[0].deed
      expect deed
        == if offer.terms.is_own_place { :came_back } else { :joined(offer.terms.releases) }
    }
  })
}

test "without the link's code, a stranger can neither look nor join" with scenarios {
  play(() => {
    (party, mal) = (party_of_three(), joined("mal"))
    terms = Seen.of(Terms { total: 300_00, locked: 0, releases: none, is_own_place: false })
    for guess in [Text(""), party.id] {
      expect mal.send(Server.joining.invitation(party.id, guess)) fails e and e.kind is :not_found
      expect mal.send(Server.joining.join(party.id, guess, terms)) fails e and e.kind is :not_found
    }
  })
}

test "someone can join on a trip's last day, but not after it" with scenarios {
  play(() => {
    party = party_of_three()
    skip_days(26)
    di = joined("di")
    call = party.joining_call(di)
    skip_days(1)
    expect di.send(call) fails e and e.message.starts_with("This trip is over")
  })
}

test "a full trip opens again when someone leaves" {
  var trip = sample_trip()
  trip.sheet = sheet_of(["ann"], trip.sheet.costs)
  for number in 2..=50 { _ = trip.sheet.join("{number}") }
  expect why_closed(trip, march(8)) == "This trip is full, with 50 people."
  trip.sheet.leave("2", march(8))
  expect why_closed(trip, march(8)) is none
}
