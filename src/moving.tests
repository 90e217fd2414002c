import calls { Edit }
import tasks
import server/scenarios { kill, move_clock, start, stored_rows }
import ./costs
import ./event
import ./history
import ./leaving
import ./main { play }
import ./organizing
import ./scenes/money { pay_supplier, sending, who_pays_whom }
import ./scenes/party {
  Party, april_dates, dates, debts, event_count, leave_at, locked_party, open_party, skip_days,
}
import ./scenes/samples { booked, march, ski_week }
import ./scenes/users { joined }
import ./settling
import ./shares
import ./trips

with scenarios

fn day(text: Str) -> time.Date { time.Date.parse(text) else panic("it isn't a date") }

fn move_to(party: Party, starts: Str) { party.ann.send(Server.moving.move(party.id, day(starts))) }

// What leaving would cost Bo, in cents.
fn prices(party: Party) -> Text {
  :going(quote) = party.bo.send(Server.leaving.standing(party.id)) else panic("he's going")
  "{quote.price}, {quote.rises.map(rise => "{rise.price} after {rise.after}").join(", ")}"
}

fn last_deed(party: Party) -> event.Deed {
  party.ann.send(Server.history.newest(party.id, none)).lines[0].deed
}

fn expect_refused(party: Party, starts: Str, reason: Str) {
  rows = stored_rows().filter(row => row.table is "trips" | "events")
  expect move_to(party, starts) fails e and e.message == reason
  expect stored_rows().filter(row => row.table is "trips" | "events") == rows
}

const locks_chalet = "That would lock Chalet in at once. Choose a later day."

test "a trip that's put off takes its last days with it" {
  play(() => {
    party = open_party()
    events = event_count(party)
    move_to(party, "2027-04-03")
    expect dates(party) == april_dates and event_count(party) == events + 1
    expect last_deed(party) == :moved(14, day("2027-04-03"), day("2027-04-10"))
    expect prices(party) == "0, 30000 after 2027-03-24, 40000 after 2027-03-28"
    skip_days(8)
    leave_at(party, party.bo, 0)
    expect debts(party) == "ann 60000, cy 60000"
  })
}

test "a trip is brought forward only as far as leaves its costs open today" {
  play(() => {
    party = open_party()
    expect_refused(party, "2027-03-12", locks_chalet)
    move_to(party, "2027-03-13")
    expect dates(party) == "2027-03-13 to 2027-03-20: Chalet 2027-03-03, Van 2027-03-07"
    expect last_deed(party) == :moved(-7, march(13), march(20))
    expect prices(party) == "0, 30000 after 2027-03-03, 40000 after 2027-03-07"
  })
}

test "a refusal names the earliest cost that would lock, and not one that already has" {
  play(() => {
    party = open_party()
    for cost in [booked("Deposit", 5, 1), booked("Passes", 5, 10)] {
      party.ann.send(Server.costs.add(party.id, cost.booking))
    }

    expect_refused(party, "2027-03-03", locks_chalet)

    // This would take their last days back to the eleventh century.
    far_off = Plan { ..ski_week, starts: day("2999-01-01"), ends: day("2999-01-01") }
    _ = party.ann.send(Server.organizing.change_plan(party.id, Edit.of(ski_week, far_off)))
    expect_refused(party, "2027-03-20", locks_chalet)
  })
}

test "a move counts a leap day, and stops at the end of 2999" {
  play(() => {
    party = open_party()
    for starts in ["2999-12-28", "2999-12-25", "3000-01-01", "9999-12-31"] {
      expect_refused(party, starts, "That would take the trip past the year 2999.")
    }

    move_to(party, "2028-02-26")
    expect dates(party) == "2028-02-26 to 2028-03-04: Chalet 2028-02-16, Van 2028-02-20"
    expect last_deed(party) is :moved(343, _, _)
    move_to(party, "2999-12-24")
    expect dates(party) == "2999-12-24 to 2999-12-31: Chalet 2999-12-14, Van 2999-12-18"
  })
}

test "a new first day is today or later, in the trip's own time zone" {
  play(() => {
    ann = joined("ann")
    id = ann.send(Server.trips.create(ski_week, "Pacific/Honolulu", :usd))
    party = Party(id, ann, joined("bo"), joined("cy"))
    events = event_count(party)
    expect_refused(party, "2027-02-27", "Choose today or a later day.")
    move_to(party, "2027-02-28")

    // Once the trip is over, its own first day still changes nothing, and a new one reopens it.
    skip_days(10)
    move_to(party, "2027-02-28")
    expect event_count(party) == events + 1
    move_to(party, "2027-03-20")
    expect ann.send(Server.leaving.standing(id)) is :going(_)
  })
}

test "of several who move a trip at the same time, only the organizer does, and only once" {
  play(() => {
    party = open_party()
    (call, events) = (Server.moving.move(party.id, day("2027-04-03")), event_count(party))
    racing = [copy party.ann, copy party.bo, copy party.ann, joined("mal")]
    statuses = simulate(only: [], () => tasks.map_index(4, i => racing[i].post_call(call).status()))
    expect statuses == [200, 403, 200, 404]
    kill()
    start([])
    expect dates(party) == april_dates and event_count(party) == events + 1
  })
}

test "a move leaves the balances and the plan as they were" {
  play(() => {
    party = open_party()
    pay_supplier(party, "Chalet", "ann", 900)
    party.ann.send(sending(party, "bo", "ann", 150))
    for starts in ["2027-03-20", "2027-04-03"] {
      move_to(party, starts)
      expect who_pays_whom(party, party.ann) == "bo>ann 25000, cy>ann 40000"
      expect party.ann.send(Server.settling.summary(party.id)).position.to_suppliers == 300_00
    }
  })
}

test "a cost that's locked in keeps its last day, and those in line keep their turns" {
  has_line = each(false, true)
  play(() => {
    party = locked_party()
    if has_line {
      for leaver in [party.cy, party.bo] { leave_at(party, leaver, 300_00) }
    }

    payers = party.ann.send(Server.shares.payers(party.id))
    move_to(party, "2027-04-03")
    expect dates(party) == "2027-04-03 to 2027-04-10: Chalet 2027-03-02, Van 2027-03-18"
    move_to(party, "2027-03-19")
    expect dates(party) == "2027-03-19 to 2027-03-26: Chalet 2027-03-02, Van 2027-03-03"
    expect party.ann.send(Server.shares.payers(party.id)) == payers
    if not has_line { expect prices(party) == "30000, 40000 after 2027-03-03" }
  })
}

test "a cost that someone is held to stays put, even if the clock is set back" {
  play(() => {
    party = open_party()
    skip_days(12)
    leave_at(party, party.bo, 400_00)
    move_clock(-24h * 12)
    expect_refused(party, "2027-03-06", "The trip can't end before the last day to cancel Van.")
    move_to(party, "2027-03-07")
    expect dates(party) == "2027-03-07 to 2027-03-14: Chalet 2027-03-10, Van 2027-03-14"
  })
}
