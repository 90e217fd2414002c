// What any change to a saved trip has to respect. These compare the trip before and after, and
// don't call the code that joins or leaves, so a mistake there can't also be here.
import time
import ./cost { Booking }
import ./payment { Payment }
import ./sheet { fair_line, is_fair, only_the_actor_gains_a_place, stays_in_line }
import ./trip { Trip }

// A trip starts with nobody on it but the person who planned it.
pub fn is_fair_start(trip: Trip, actor: Str) -> Bool {
  trip.organizer == actor
    and trip.people == [actor]
    and trip.sheet.places.size == 1
    and trip.old_totals.is_empty()
    and trip.supplier_figures.is_empty()
}

// Whether `actor` has gained a place, and someone else has lost theirs.
pub fn replaces_someone(before: Trip, after: Trip, actor: Str) -> Bool {
  after.sheet.has_place(actor)
    and not before.sheet.has_place(actor)
    and before.sheet.places.any(place => not after.sheet.has_place(place.person))
}

// Whether `actor` may take a payment from `was`, which is none if it's new, to `now`.
pub fn is_fair_payment_step(trip: Trip, actor: Str, was: read Payment?, now: Payment) -> Bool {
  // Rule 16, whatever else this comes to allow.
  claim if result and now.stage is :confirmed { actor != now.sender }
  claim if result { was?.stage != :confirmed }

  is_sound = match was {
    none => now.recorder == actor
      and now.sender != now.receiver
      and trip.people.has(now.sender)
      and trip.people.has(now.receiver)
    some(saved) => saved == Payment { ..now, stage: :unconfirmed }
  }

  is_sound
    and if actor == now.sender {
      now.stage != :confirmed
    } else {
      actor == now.receiver or actor == trip.organizer
    }
}

// `actor` changed the trip from `before` to `after`, on the trip's own `today`.
pub data Change { before: read Trip, after: read Trip, actor: Str, today: time.Date }

// Each rule below is proved to pass an edit like this.
pub spec fn is_fair_edit(before: Trip, after: Trip, actor: Str, today: time.Date) -> Bool {
  people = if after.sheet.is_going(actor) and not before.people.has(actor) {
    before.people + [actor]
  } else {
    before.people
  }

  is_own_business = identical(after.sheet.costs, before.sheet.costs)
    and after.plan == before.plan
    and after.organizer == before.organizer
    and after.link_code == before.link_code
    and identical(after.old_totals, before.old_totals)
    and identical(after.supplier_figures, before.supplier_figures)
  (actor == before.organizer or is_own_business)
    and after.zone == before.zone
    and after.currency == before.currency
    and after.people == people
    and after.people.has(actor)
    and (identical(before.sheet, after.sheet) or is_fair(before.sheet, after.sheet, actor, today))
}

// A new trip lists everyone who has a place, once each, and every fair edit keeps it so.
pub proof fn lists_everyone_for_good(before: Trip, after: Trip, actor: Str, today: time.Date) {
  claim if is_fair_start(after, actor) { after.lists_everyone_once() }
  claim if before.lists_everyone_once() and is_fair_edit(before, after, actor, today) {
    after.lists_everyone_once()
  }

  only_the_actor_gains_a_place(before.sheet, after.sheet, actor, today)
  prove every place in after.sheet.places { after.sheet.has_place(place.person) }
  prove every person: Text {
    if before.lists_everyone_once() and before.sheet.has_place(person) { before.people.has(person) }
  }
}

spec fn Change.is_fair(self) -> Bool { is_fair_edit(@before, @after, @actor, @today) }

pub fn Change.respects_organizer(self) -> Bool {
  claim if @is_fair() { result }

  @actor == @before.organizer
    or (@after.plan == @before.plan
      and @after.organizer == @before.organizer
      and @after.link_code == @before.link_code
      and @after.old_totals == @before.old_totals
      and @after.supplier_figures == @before.supplier_figures
      and @after.sheet.costs == @before.sheet.costs)
}

// Another zone would move every deadline, and another currency would change every price.
pub fn Change.keeps_zone_and_currency(self) -> Bool {
  claim if @is_fair() { result }

  @after.zone == @before.zone and @after.currency == @before.currency
}

// `people` decides who can open the trip, so it gains whoever joins, and never loses anyone.
pub fn Change.lists_just_who_joined(self) -> Bool {
  claim if @is_fair() { result }

  is_first_time = @after.sheet.is_going(@actor) and not @before.people.has(@actor)
  if is_first_time {
    @after.people == @before.people + [Text(@actor)]
  } else {
    @after.people == @before.people
  }
}

pub fn Change.keeps_locked_costs(self) -> Bool {
  claim if @is_fair() { result }

  every _, was in @before.sheet.costs {
    every _, cost in @after.sheet.costs {
      cost.id != was.id or not was.is_locked(@today) or is_no_worse(was.booking, cost.booking)
    }
  }
}

fn is_no_worse(was: Booking, now: Booking) -> Bool {
  now.amount <= was.amount and now.pricing == was.pricing and now.last_day == was.last_day
}

pub fn Change.moves_only_the_actor(self) -> Bool {
  claim if @is_fair() { result }

  @after.sheet.going().all(person => person == @actor or @before.sheet.is_going(person))
    and @before.sheet.going().all(person => person == @actor or @after.sheet.is_going(person))
}

// A newcomer takes one person off the front of the line, and a leaver goes to its end. The only
// other ways out are to come back, or for all of one's costs to be removed.
pub fn Change.keeps_the_line(self) -> Bool {
  claim if @is_fair() { result }

  (was, now) = (@before.sheet, @after.sheet)
  var expected = was.line()
  is_newcomer = now.has_place(@actor) and not was.has_place(@actor)
  if is_newcomer and not expected.is_empty() { _ = expected.remove(0) }
  expected.retain(person => not now.is_going(person) and @is_still_held(person))
  spec staying = expected
  if @is_departure() and now.has_place(@actor) { expected.push(@actor) }
  line = now.line()
  prove if @is_fair() { line == expected } by { fair_line(was, now, @actor, @today, staying, line) }

  line == expected
}

pub fn Change.holds_leaver_to_locked_costs(self) -> Bool {
  claim if @is_fair() { result }

  if not @is_departure() { return true }
  @before.sheet.costs.all(cost => {
    kept = if cost.is_locked(@today) { @before.sheet.share(@actor, cost) } else { 0 }
    @after.sheet.share(@actor, cost) == kept
  })
}

pub fn Change.raises_no_locked_share(self) -> Bool {
  claim if @is_fair() { result }

  if not @is_departure() { return true }
  (was, now) = (@before.sheet, @after.sheet)
  was.costs.filter(cost => cost.is_locked(@today)).all(cost => {
    now.places.all(place => now.share(place.person, cost) <= was.share(place.person, cost))
  })
}

pub fn Change.raises_no_leavers_debt(self) -> Bool {
  claim if @is_fair() { result }

  (was, now) = (@before.sheet, @after.sheet)
  now.line().all(person => was.is_going(person) or now.owed_by(person) <= was.owed_by(person))
}

pub fn Change.overpays_no_supplier(self) -> Bool {
  @after.sheet.costs.all(cost => {
    has_rise = @after.people.any(person => {
      @after.paid_toward(cost.id, person) > @before.paid_toward(cost.id, person)
    })

    not has_rise or @after.sum_paid(cost.id) <= @after.total_of(cost)
  })
}

pub fn Change.keeps_paid_costs(self) -> Bool {
  @before.sheet.costs.all(was => {
    @after.sheet.costs.any(cost => cost.id == was.id) or @before.sum_paid(was.id) == 0
  })
}

pub fn Change.only_clears_old_totals(self) -> Bool {
  @after.old_totals.all((person, total) => @before.old_totals.get(person) == total)
}

fn Change.is_departure(self) -> Bool {
  @before.sheet.is_going(@actor) and not @after.sheet.is_going(@actor)
}

fn Change.is_still_held(self, person: Str) -> Bool {
  @before.sheet.place_of(person) is some(place) and @after.sheet.costs.any(cost => place.pays(cost))
}
