import tasks
import server/scenarios { kill, move_clock, start }
import ./cost { Booking }
import ./costs
import ./history
import ./joining
import ./main { play }
import ./scenes/party {
  Party, debts, leave_at, locked_party, party_of_three, party_without_bo, rebook, skip_days,
}
import ./scenes/samples { booked, chalet, march, ski_week, van }
import ./scenes/users { joined }
import ./shares
import ./trips

test "a price that has gone up or down has to be confirmed again" with scenarios {
  play(() => {
    party = locked_party()
    expect leave_at(party, party.bo, 0) fails e and e.message.contains("Please confirm again.")
    party.admit(joined("di"))
    expect leave_at(party, party.bo, 300_00) fails e and e.message.contains("Please confirm again.")
    expect party.bo.send(Server.leaving.standing(party.id)) is :going(_)
    leave_at(party, party.bo, 225_00)
    expect debts(party) == "ann 32500, cy 32500, di 32500, bo 22500"
  })
}

test "a change that leaves the price alone doesn't stop anyone" with scenarios {
  play(() => {
    party = locked_party()
    rebook(party.ann, party.id, Booking { ..van, amount: 500 })
    leave_at(party, party.cy, 300_00)
    leave_at(party, party.bo, 300_00)
    expect debts(party) == "ann 80000, cy 30000, bo 30000"
  })
}

test "a last day ends at midnight in the trip's own time zone" with scenarios {
  play(() => {
    ann = joined("ann")
    id = ann.send(Server.trips.create(ski_week, "America/Denver", :usd))
    ann.send(Server.costs.add(id, chalet))

    // March 2 ends in Denver at 07:00 UTC on March 3, which is 46 hours away.
    move_clock(46h - 5m)
    expect ann.send(Server.leaving.standing(id)) is :going(Quote { price: 0, .. })
    move_clock(5m)
    expect ann.send(Server.leaving.standing(id)) is :going(Quote { price: 900_00, .. })
  })
}

test "a backdated cost doesn't reach someone who has left, but a discount does" with scenarios {
  play(() => {
    party = party_without_bo()
    party.ann.send(Server.costs.add(party.id, booked("Guide", 100, 1).booking))
    rebook(party.ann, party.id, booked("Van", 300, 1).booking)
    rebook(party.ann, party.id, Booking { ..chalet, amount: 600 })
    expect debts(party) == "ann 40000, cy 40000, bo 20000"
  })
}

test "nobody leaves twice, as the organizer, as a stranger, or after the trip" with scenarios {
  play(() => {
    party = party_without_bo()
    expect leave_at(party, party.bo, 300_00) fails e
      and e.message == "You've already left this trip."
    expect leave_at(party, party.ann, 300_00) fails e and e.message.starts_with("Make someone else")
    expect leave_at(party, joined("mal"), 0) fails e and e.kind is :not_found
    skip_days(25)
    expect leave_at(party, party.cy, 400_00) fails e and e.message.starts_with("This trip is over")
  })
}

test "someone who is released no longer sees the sheet or the link" with scenarios {
  play(() => {
    party = party_without_bo()
    party.admit(joined("di"))
    expect party.bo.send(Server.shares.payers(party.id)) fails e and e.kind is :forbidden
    expect party.bo.send(Server.costs.list(party.id)) fails e and e.kind is :forbidden
    expect party.bo.send(Server.joining.link_code(party.id)) fails e and e.kind is :forbidden
  })
}

test "no newcomer is spent on someone whose share of a locked cost was nothing" with scenarios {
  play(() => {
    party = party_of_three()
    party.ann.send(Server.costs.add(party.id, booked("Price to come", 0.01, 1).booking))
    skip_days(1)
    leave_at(party, party.bo, 0)
    skip_days(1)
    leave_at(party, party.cy, 450_00)
    party.admit(joined("di"))
    expect debts(party) == "ann 60001, di 60000"
  })
}

test "two people leave at once, and two newcomers who race each release one" with scenarios {
  play(() => {
    (party, guests) = (locked_party(), [joined("di"), joined("ed")])
    simulate(only: [], () => {
      leavers = [copy party.bo, copy party.cy]
      _ = tasks.map_index(2, i => leave_at(party, leavers[i], 300_00))
      second_in_line = copy party.ann.send(Server.shares.payers(party.id))[2].name

      // The first to arrive changes the other's share of the van, so the other is asked again.
      for guest in guests { party.clear_the_way(guest) }
      joins = guests.map(guest => party.joining_call(guest))
      statuses = tasks.map_index(2, i => guests[i].post_call(joins[i]).status())
      expect statuses.count(status => status == 200) == 1
      expect party.ann.send(Server.shares.payers(party.id)).size == 3
      expect debts(party).ends_with("{second_in_line} 30000")

      party.admit(guests[if statuses[0] == 200 { 1 } else { 0 }])
      payers = party.ann.send(Server.shares.payers(party.id))
      expect payers.map(it => it.name).sorted() == ["ann", "di", "ed"]
    })
  })
}

test "a leaver and a newcomer race, and whoever comes second is asked again" with scenarios {
  play(() => {
    (party, di) = (locked_party(), joined("di"))
    callers = [copy party.bo, copy di]
    racing = [Server.leaving.leave(party.id, Seen.of(300_00)), party.joining_call(di)]
    statuses =
      simulate(only: [], () => tasks.map_index(2, i => callers[i].post_call(racing[i]).status()))
    expect statuses.count(status => status == 200) == 1
    expect debts(party)
      == if statuses[0] == 200 {
        "ann 45000, cy 45000, bo 30000"
      } else {
        "ann 30000, bo 30000, cy 30000, di 30000"
      }
  })
}

test "a newcomer releases only one person, through crashes, repeats and a restart" with scenarios {
  play(() => {
    party = locked_party()
    leave_at(party, party.cy, 300_00)
    leave_at(party, party.bo, 300_00)
    di = joined("di")
    party.clear_the_way(di)
    (same_call, joining) = (di.with_header("idempotency-key", "di-joins"), party.joining_call(di))
    _ = simulate(() => same_call.post_call(joining))
    same_call.send(joining)
    kill()
    start([])
    expect debts(party) == "ann 45000, di 45000, bo 30000"
  })
}

// ## If the server's clock is set back

// Bo left once the chalet had locked in. The clock now says that it can still be canceled.
fn party_with_clock_set_back() -> Party {
  party = party_without_bo()
  skip_days(-1)
  party
}

test "a cost that someone is held to isn't raised or moved, though the clock is set back"
    with scenarios {
  booking = each(Booking { ..chalet, last_day: march(9) }, Booking { ..chalet, amount: 1000 })
  play(() => {
    party = party_with_clock_set_back()
    expect rebook(party.ann, party.id, booking) fails e and e.message.contains("is locked in")
  })
}

test "nobody is let off a cost that someone else is held to, though the clock is set back"
    with scenarios {
  play(() => {
    party = party_with_clock_set_back()
    expect leave_at(party, party.cy, 0) fails e and e.message.contains("clock")
    skip_days(1)
    leave_at(party, party.cy, 300_00)
    expect debts(party) == "ann 60000, bo 30000, cy 30000"
  })
}

test "history stays in order, though the clock is set back and the server restarts" with scenarios {
  play(() => {
    party = party_with_clock_set_back()
    kill()
    start([])
    rebook(party.ann, party.id, Booking { ..chalet, amount: 600 })
    lines = party.ann.send(Server.history.newest(party.id, none)).lines
    expect lines[..2].map(line => "{line.name} {line.day}") == ["ann 2027-03-02", "bo 2027-03-03"]
  })
}
