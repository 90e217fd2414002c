// Why removing a cost is fair. In each lemma, `places` are `before`'s once they've been let off
// that cost, and `after` has those of them that are still in use. None of this runs.
part of sheet

proof fn removal_is_fair(before: Sheet, places: [Place], after: Sheet, cost_id: Str) {
  require identical(after.costs, before.costs.filter(cost => cost.id != cost_id))
  require places.size == before.places.size and identical(after.places, places.filter(is_in_use))
  require every i, place in before.places { is_let_off(place, places[i], after.costs) }
  claim every actor: Text {
    every today: time.Date { is_fair(before, after, actor, today) }
  }

  removal_keeps_turns(before, places, after)
  prove every cost in after.costs { has_same_shares(before, after, cost) } by {
    unused_places_move_no_share(before, places, after, cost)
  }

  fewer_costs_raise_nothing(before, after, cost_id)
}

spec fn is_let_off(was: Place, now: Place, costs_left: [Cost]) -> Bool {
  now.person == was.person
    and now.departure?.turn == was.departure?.turn
    and every cost in costs_left { now.pays(cost) == was.pays(cost) }
}

proof fn fewer_costs_raise_nothing(before: Sheet, after: Sheet, cost_id: Str) {
  require identical(after.costs, before.costs.filter(cost => cost.id != cost_id))
  require every cost in after.costs { has_same_shares(before, after, cost) }
  claim raises_no_debt(before, after)
  claim every today: time.Date { keeps_locks(before, after, today) }

  prove every person: Text { after.debt_of(person) <= before.debt_of(person) } by {
    sum_same(after.costs, cost => after.share(person, cost), cost => before.share(person, cost))
    prove every cost in before.costs { before.share(person, cost) >= 0 }
  }
}

proof fn removal_keeps_turns(before: Sheet, places: [Place], after: Sheet) {
  require places.size == before.places.size and identical(after.places, places.filter(is_in_use))
  require every i, place in before.places { is_let_off(place, places[i], after.costs) }
  claim every actor: Text {
    keeps_turns(before, after, actor) and moves_only(before, after, actor)
  }

  prove every person: Text { stays_unless_freed(before, after, person) } by {
    if before.position(person) is some(at) {
      if is_in_use(places[at]) {
        prove after.place_of(person) is some(place) and identical(place, places[at])
      } else {
        prove not after.has_place(person)
      }
    }
  }
}

spec fn stays_unless_freed(before: Sheet, after: Sheet, person: Str) -> Bool {
  turn = if before.pays_any(person, after.costs) { before.turn_of(person) } else { none }
  after.turn_of(person) == turn
    and after.is_going(person) == before.is_going(person)
    and (before.has_place(person) or not after.has_place(person))
}

// Taking out places that don't pay for a cost doesn't move even a leftover cent of it.
proof fn unused_places_move_no_share(before: Sheet, places: [Place], after: Sheet, cost: Cost) {
  require places.size == before.places.size and identical(after.places, places.filter(is_in_use))
  require every i, place in before.places {
    places[i].person == place.person and places[i].pays(cost) == place.pays(cost)
  }

  claim has_same_shares(before, after, cost)

  payers_are_in_use(before.places, places, cost, places.size)
  prove every person: Text { after.share(person, cost) == before.share(person, cost) } by {
    if before.position(person) is some(at) and places[at].pays(cost) {
      payers_are_in_use(before.places, places, cost, at)
      filter_join(places[..at], places[at..], is_in_use)
      spec ahead = places[..at].filter(is_in_use)
      prove identical(after.places[..ahead.size], ahead)
        and identical(after.places[ahead.size], places[at])
      prove after.position(person) == ahead.size
    }
  }
}

proof fn payers_are_in_use(before: [Place], places: [Place], cost: Cost, size: Size) {
  require size <= places.size and places.size == before.size
  require every i, place in before { places[i].pays(cost) == place.pays(cost) }
  claim places[..size].filter(is_in_use).count(place => place.pays(cost))
    == before[..size].count(place => place.pays(cost))

  if size > 0 { payers_are_in_use(before, places, cost, size - 1) }
}
