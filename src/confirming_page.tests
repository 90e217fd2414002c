// If a screen's figures change while it's open, the next press does nothing but say so. That has to
// hold however the page comes to hear of the change.
import calls { Edit, Seen }
import test_tabs { BrowserTab, css }
import time
import server/scenarios { TestClient, kill, start, wait }
import ./cost { Amount, Booking }
import ./costs
import ./main { play }
import ./moving
import ./organizing
import ./scenes/party { Party, cost_named, debts, locked_party, party_of_three, rebook, skip_days }
import ./scenes/samples { booked, chalet, march, ski_week }
import ./scenes/users { joined, sign_in_by_form }
import ./shares
import ./trip { Plan }
import ./trips

with scenarios

type Absence = watching | tab_hidden | offline | server_restarted | signed_out

data Viewer { name: Text, client: TestClient, tab: BrowserTab }

fn Viewer.miss(self, absence: Absence, change: fn()) {
  match absence {
    :watching => change()
    :tab_hidden => {
      @tab.hide()
      change()
      @tab.show()
    }
    :offline => {
      @tab.set_network(:offline)
      change()
      @tab.set_network(:ok)
    }
    :server_restarted => {
      kill()
      start([])
      change()
    }
    :signed_out => {
      expect @client.post("/_calls/sign_out", "").status() == 204
      wait(40s)
      change()
      sign_in_by_form(@tab, @name, "a-password")
    }
  }

  wait(10s)
}

fn Viewer.expect_stopped(self, party: Party, button: Str) {
  before = debts(party)
  @tab.double_click(button)
  wait(2s)
  expect debts(party) == before and @tab.has_text(css("body"), "changed")
}

// They watch the chalet go down to $720, and then miss it going down to $600.
fn Viewer.confirm_after_changes(self, party: Party, absence: Absence, button: Str) {
  changes: List<(Absence, Amount)> = [(:watching, 720), (absence, 600)]
  for (how, amount) in changes {
    @miss(how, () => rebook(party.ann, party.id, Booking { ..chalet, amount }))
    @expect_stopped(party, button)
  }

  @tab.click(button)
}

test "each change of price stops one press of Leave, however it reaches the page" with test_tabs {
  set_time_limit(2m)
  absence = each(Absence.all)
  play(() => {
    party = locked_party()
    bo = Viewer { name: "bo", client: party.bo, tab: party.open(party.bo, "/leave") }
    bo.confirm_after_changes(party, absence, "Leave at this price")
    expect debts(party) == "ann 35000, cy 35000, bo 20000"
  })
}

test "each change of terms stops one press of Join, however it reaches the page" with test_tabs {
  set_time_limit(2m)
  absence = each(Absence.all)
  play(() => {
    (party, client) = (locked_party(), joined("di"))
    di = Viewer { name: "di", client, tab: client.open_tab("/join/{party.id}/{party.code}") }
    di.confirm_after_changes(party, absence, "Join the trip")
    expect debts(party) == "ann 22500, bo 22500, cy 22500, di 22500"
  })
}

fn hand_over(party: Party, organizer: TestClient, name: Str) {
  organizer.send(Server.organizing.hand_over(party.id, party.id_of(name)))
  wait(10s)
}

// The trip is over by March 29, when Ann moves it to May 1.
fn end_and_move(party: Party) {
  skip_days(28)
  wait(10s)
  party.ann.send(Server.moving.move(party.id, time.Date { year: 2027, month: 5, day: 1 }))
  wait(10s)
}

test "a price that changed while Bo was the organizer stops one press" with test_tabs {
  play(() => {
    party = party_of_three()
    bo = Viewer { name: "bo", client: party.bo, tab: party.open(party.bo, "/leave") }
    hand_over(party, party.ann, "bo")
    skip_days(2)
    hand_over(party, party.bo, "ann")
    expect bo.tab.is_visible("It was $0.00 when you opened this screen, and it's now $300.00.")
    bo.expect_stopped(party, "Leave at this price")
    bo.tab.click("Leave at this price")
    expect debts(party) == "ann 45000, cy 45000, bo 30000"
  })
}

test "a handover that changed no price stops no press" with test_tabs {
  play(() => {
    party = party_of_three()
    tab = party.open(party.bo, "/leave")
    hand_over(party, party.ann, "bo")
    hand_over(party, party.bo, "ann")
    tab.click("Leave at this price")
    expect debts(party) == "ann 60000, cy 60000"
  })
}

test "a change that's undone before the press takes its warning with it, and stops nothing"
    with test_tabs {
  play(() => {
    party = locked_party()
    tab = party.open(party.bo, "/leave")
    party.ann.send(Server.costs.add(party.id, booked("Guide", 90, 1).booking))
    wait(10s)
    expect tab.is_visible("It was $300.00 when you opened this screen, and it's now $330.00.")
    party.ann.send(Server.costs.remove(party.id, Seen.of(cost_named(party.ann, party.id, "Guide"))))
    wait(10s)
    expect not tab.has_text(css("main"), "when you opened this screen")
    tab.click("Leave at this price")
    expect debts(party) == "ann 45000, cy 45000, bo 30000"
  })
}

test "a price that changed while the trip was over stops one press" with test_tabs {
  play(() => {
    party = party_of_three()
    bo = Viewer { name: "bo", client: party.bo, tab: party.open(party.bo, "/leave") }
    end_and_move(party)
    expect bo.tab.is_visible("It was $0.00 when you opened this screen, and it's now $400.00.")
    bo.expect_stopped(party, "Leave at this price")
    bo.tab.click("Leave at this price")
    expect debts(party) == "ann 40000, cy 40000, bo 40000"
  })
}

test "terms that changed while the trip was over stop one press" with test_tabs {
  play(() => {
    (party, client) = (party_of_three(), joined("di"))
    di = Viewer { name: "di", client, tab: client.open_tab("/join/{party.id}/{party.code}") }
    expect di.tab.texts(css(".figures dd")) == ["$300.00", "$0.00"]
    end_and_move(party)
    expect di.tab.texts(css(".figures dd")) == ["$300.00", "$300.00"]
    di.expect_stopped(party, "Join the trip")
    di.tab.click("Join the trip")
    expect debts(party) == "ann 30000, bo 30000, cy 30000, di 30000"
  })
}

// Each of the last three takes the button away, or brings it back.
type Step = press | lower_the_chalet | end_or_reopen | swap_organizer | come_or_go_elsewhere

// The screen is opened between the two lists.
data Visit { before: List<Step>, during: List<Step> } where before.size <= 2 and during.size <= 8

// It's March 6, so both costs are locked in, and whoever leaves waits in line.
fn take_step(party: Party, person: TestClient, step: Step) {
  trip = party.ann.send(Server.trips.heading(party.id))
  payers = party.ann.send(Server.shares.payers(party.id))
  role = payers.first_where(payer => payer.name == person.name)?.role
  organizer = if trip.may_manage { party.ann } else { person }
  is_over = trip.plan.ends < trip.today
  match step {
    :press => {}
    :lower_the_chalet => {
      booking = cost_named(organizer, party.id, "Chalet").booking
      rebook(organizer, party.id, Booking { ..booking, amount: booking.amount - 12 })
    }
    :end_or_reopen => {
      plan = if is_over { ski_week } else { Plan { ..ski_week, starts: march(1), ends: march(5) } }
      _ = organizer.send(Server.organizing.change_plan(party.id, Edit.of(trip.plan, plan)))
    }
    :swap_organizer if role == :traveler => hand_over(party, party.ann, person.name)
    :swap_organizer => if role == :organizer { hand_over(party, person, "ann") }
    :come_or_go_elsewhere => if not is_over and role != :organizer { party.come_or_go(person) }
  }

  wait(10s)
}

// A press goes through just when the figures are those that the screen first offered, or those at
// which the last press was stopped. This only knows what the person can see.
fn expect_no_surprise(party: Party, person: TestClient, address: Str, button: Str, visit: Visit) {
  skip_days(5)
  for step in visit.before { take_step(party, person, step) }
  tab = person.open_tab(address)
  var agreed: List<Text>? = none
  for step in visit.during + [Step.press] {
    figures = tab.texts(css(".figures dd, .figures + .alert"))
    is_offered = tab.is_visible(button)
    if is_offered and agreed is none { agreed = figures }
    if is_offered and step is :press {
      before = debts(party)
      tab.click(button)
      wait(2s)
      has_gone_through = tab.address() != address
      expect has_gone_through == (agreed == figures)
      if has_gone_through { return }
      expect debts(party) == before
      agreed = figures
    }

    take_step(party, person, step)
  }
}

test "whatever happens to an open leave screen, nobody leaves at a new price unasked" (visit: Visit)
    with test_tabs {
  set_time_limit(2m)
  play(() => {
    party = party_of_three()
    expect_no_surprise(party, party.bo, "/trips/{party.id}/leave", "Leave at this price", visit)
  })
}

test "whatever happens to an open invitation, nobody joins on new terms unasked" (visit: Visit)
    with test_tabs {
  set_time_limit(2m)
  play(() => {
    party = party_of_three()
    expect_no_surprise(party, joined("di"), "/join/{party.id}/{party.code}", "Join the trip", visit)
  })
}
