// A trip's cost sheet: who holds a place, and what each of them owes.
part sheet_costs
part sheet_fairness
part sheet_joining
part sheet_leaving
part sheet_line
part sheet_prices
part sheet_proofs
part sheet_removal_proofs

import time
import server/store
import ./cost { Booking, Cents, Cost, moved_by }

// `cost_ids` are the costs that were locked in on that day. They're listed, and not found by their
// dates, so that a cost which is entered later can't be pinned on someone who has gone. `turn`
// orders the people who are waiting, since several may leave on one day.
pub data Departure { day: time.Date, turn: Int, cost_ids: List<Text> }

// Someone who has left keeps their place until a newcomer takes it. That's why a departure can't
// move even a leftover cent to someone else.
pub data Place { person: Text, departure: Departure? = none }

// Only this module can edit a sheet, and each edit is proved to keep these claims.
pub type Sheet { pub readonly places: List<Place>, pub readonly costs: List<Cost> = [] }
  claim has_one_place_each(@places) and has_distinct_ids(@costs)
  // There's never a tie for who is released next.
  claim has_distinct_turns(@places)
  // Whoever waits is held to some cost, and never to an id that a later cost could be given.
  // allow(slow-guard): it only runs as a sheet is loaded, on up to 50 places and 100 costs.
  claim every place in @places {
    if place.departure is some(departure) {
      not departure.cost_ids.is_empty() and every id in departure.cost_ids {
        any cost in @costs { cost.id == id }
      }
    }
  }

pub Sheet is store.Row

pub fn Sheet.new(person: Str) -> Sheet { Sheet { places: [Place { person }] } }

fn has_one_place_each(places: [Place]) -> Bool {
  every i, place in places {
    every j, other in places { i == j or place.person != other.person }
  }
}

fn has_distinct_ids(costs: [Cost]) -> Bool {
  every i, cost in costs {
    every j, other in costs { i == j or cost.id != other.id }
  }
}

fn has_distinct_turns(places: [Place]) -> Bool {
  every i, place in places {
    every j, other in places {
      i == j or not place.is_waiting() or not other.is_waiting() or place.turn() != other.turn()
    }
  }
}

fn Place.is_waiting(self) -> Bool { @departure is not none }

pub fn Place.pays(self, cost: Cost) -> Bool {
  match @departure {
    none => true
    some(departure) => departure.cost_ids.has(cost.id)
  }
}

fn Place.turn(self) -> Int { @departure?.turn else 0 }

// An index into `places`, and nothing to do with money. saved/ records this name.
fn Sheet.position(self, person: Str) -> Size? {
  @places.find_where(place => place.person == person)
}

pub fn Sheet.has_place(self, person: Str) -> Bool { @position(person) is not none }

pub fn Sheet.place_of(self, person: Str) -> read Place? { @places[try @position(person)] }

pub fn Sheet.is_going(self, person: Str) -> Bool {
  @place_of(person) is some(place) and place.departure is none
}

pub fn Sheet.going(self) -> List<Text> {
  @places.filter(place => place.departure is none).map(place => place.person)
}

pub fn Sheet.payer_count(self, cost: Cost) -> Size { @places.count(place => place.pays(cost)) }

// If so, the cost has locked in, even if the clock has since been set back.
pub fn Sheet.holds_anyone_to(self, cost: Cost) -> Bool {
  @places.any(place => place.is_waiting() and place.pays(cost))
}

// Whether it's too late to raise this cost, or to give it another last day.
pub fn Sheet.is_fixed(self, cost: Cost, today: time.Date) -> Bool {
  cost.is_locked(today) or @holds_anyone_to(cost)
}

// Whether someone is held to a cost that hasn't locked in yet, so that `today` is in their past.
pub fn Sheet.is_ahead_of(self, today: time.Date) -> Bool {
  @costs.any(cost => not cost.is_locked(today) and @holds_anyone_to(cost))
}

fn Sheet.share_at(self, at: Size, cost: Cost) -> Cents {
  require at < @places.size

  if not @places[at].pays(cost) { return 0 }
  cost.portion(@payer_count(cost), rank: @places[..at].count(place => place.pays(cost)))
}

pub fn Sheet.share(self, person: Str, cost: Cost) -> Cents {
  at = @position(person) else return 0
  @share_at(at, cost)
}

pub fn Sheet.owed_by(self, person: Str) -> Cents {
  claim result == @debt_of(person)

  @costs.sum(cost => @share(person, cost))
}

// This is `owed_by` for claims, whose sums can't overflow.
pub spec fn Sheet.debt_of(self, person: Str) -> Int { @costs.sum(cost => @share(person, cost)) }

pub fn Sheet.costs_by_last_day(self) -> List<Cost> {
  @costs.sorted_by(cost => cost.booking.last_day)
}
