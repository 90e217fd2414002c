// The trips that scenes start from, and what their people do. money.tests has their payments.
import calls { Edit, ExportCall, Seen }
import test_tabs { BrowserTab }
import server/scenarios { TestClient, move_clock }
import ../cost { Booking, Cents, Cost }
import ../costs
import ../history
import ../joining { Invitation, Offer }
import ../leaving
import ../requests
import ../shares
import ../trips
import ./samples { chalet, march, ski_week, van }
import ./users { joined }

// ## Trips to start from

pub fn planned_by(organizer: TestClient) -> Text {
  organizer.send(Server.trips.create(ski_week, "UTC", :usd))
}

// Returns the id of a trip that has the chalet and the van.
pub fn booked_by(organizer: TestClient) -> Text {
  id = planned_by(organizer)
  for booking in [van, chalet] { organizer.send(Server.costs.add(id, booking)) }
  id
}

// Ann organizes a trip with Bo and Cy. `code` is its link's.
pub data Party { id: Text, code: Text, ann: TestClient, bo: TestClient, cy: TestClient }

// Bo and then Cy join a trip that Ann has planned.
pub fn Party.new(id: Str, ann: TestClient, bo: TestClient, cy: TestClient) -> Party {
  party = Party { id, code: ann.send(Server.joining.link_code(id)), ann, bo, cy }
  for member in [bo, cy] { party.admit(member) }
  party
}

// It's March 1. The $900 chalet can be canceled through March 2, and the $300 van through March 4.
pub fn party_of_three() -> Party {
  ann = joined("ann")
  Party(booked_by(ann), ann, joined("bo"), joined("cy"))
}

// It's March 3. The chalet can be canceled through March 10, and the van through March 14.
pub fn open_party() -> Party {
  party = party_of_three()
  rebook(party.ann, party.id, Booking { ..chalet, last_day: march(10) })
  rebook(party.ann, party.id, Booking { ..van, last_day: march(14) })
  skip_days(2)
  party
}

// It's March 3. The $900 chalet is locked in, and the $300 van is open.
pub fn locked_party() -> Party {
  party = party_of_three()
  skip_days(2)
  party
}

// The chalet is locked in, and Bo has left at $300.
pub fn party_without_bo() -> Party {
  party = locked_party()
  leave_at(party, party.bo, 300_00)
  party
}

// ## Joining and leaving

pub fn Party.invitation_to(self, guest: TestClient) -> Invitation {
  guest.send(Server.joining.invitation(@id, @code))
}

pub fn Party.offer_to(self, guest: TestClient) -> Offer {
  :open(offer) = @invitation_to(guest).entry else panic("it isn't open")
  offer
}

pub fn Party.joining_call(self, guest: TestClient) -> ExportCall<()> {
  Server.joining.join(@id, @code, Seen.of(@offer_to(guest).terms))
}

pub fn Party.ask(self, guest: TestClient) { guest.send(Server.requests.ask(@id, @code)) }

pub fn Party.answering_call(self, guest: TestClient, is_approved: Bool) -> ExportCall<()> {
  listed = @ann.send(Server.requests.list(@id))
  request = listed.first_where(it => it.address == "{guest.name}@example.com")
    else panic("they haven't asked")
  Server.requests.answer(@id, request.id, is_approved)
}

pub fn Party.approve(self, guest: TestClient) { @ann.send(@answering_call(guest, true)) }

pub fn Party.decline(self, guest: TestClient) { @ann.send(@answering_call(guest, false)) }

// If they need Ann's approval, they ask and get it.
pub fn Party.clear_the_way(self, guest: TestClient) {
  if not @invitation_to(guest).needs_approval { return }
  @ask(guest)
  @approve(guest)
}

pub fn Party.admit(self, guest: TestClient) {
  @clear_the_way(guest)
  guest.send(@joining_call(guest))
}

pub fn leave_at(party: Party, member: TestClient, price: Cents) {
  member.send(Server.leaving.leave(party.id, Seen.of(price)))
}

pub fn Party.come_or_go(self, friend: TestClient) {
  if friend.send(Server.trips.mine()).first()?.standing is some(:going(quote)) {
    leave_at(self, friend, quote.price)
  } else {
    @admit(friend)
  }
}

// ## Costs and dates

pub fn cost_named(member: TestClient, id: Str, title: Str) -> Cost {
  listed = member.send(Server.costs.list(id))
  (listed.first_where(it => it.cost.booking.title == title) else panic("it isn't listed")).cost
}

// Replaces the booking that has the same title.
pub fn rebook(member: TestClient, id: Str, booking: Booking) {
  saved = cost_named(member, id, booking.title)
  _ = member.send(Server.costs.change(id, saved.id, Edit.of(saved.booking, booking)))
}

pub fn skip_days(count: Int) { move_clock(24h * count) }

// ## Reading a trip back

pub fn Party.open(self, member: TestClient, screen: Str = "") -> BrowserTab {
  member.open_tab("/trips/{@id}{screen}")
}

pub fn Party.id_of(self, name: Str) -> Text {
  payers = @ann.send(Server.shares.payers(@id))
  (payers.first_where(payer => payer.name == name) else panic("they aren't listed")).id
}

// What each person owes, in cents. Those who are waiting come last.
pub fn debts(party: Party) -> Text {
  party.ann.send(Server.shares.payers(party.id)).map(it => "{it.name} {it.owes}").join(", ")
}

// The trip's first and last days, and then each cost's last day to cancel.
pub fn dates(party: Party) -> Text {
  plan = party.ann.send(Server.trips.heading(party.id)).plan
  bookings = party.ann.send(Server.costs.list(party.id)).map(it => it.cost.booking)
  "{plan.starts} to {plan.ends}: {bookings.map(it => "{it.title} {it.last_day}").join(", ")}"
}

// This is what `dates` gives once `open_party`'s trip has been put off by two weeks.
pub const april_dates = "2027-04-03 to 2027-04-10: Chalet 2027-03-24, Van 2027-03-28"

pub fn event_count(party: Party) -> Int {
  party.ann.send(Server.history.newest(party.id, none)).lines.size
}
