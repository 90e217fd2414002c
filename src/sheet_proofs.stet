// Facts about shares. None of this runs.
part of sheet

// No cent is lost or charged twice.
pub proof fn shares_add_up(sheet: Sheet, cost: Cost) {
  require sheet.payer_count(cost) > 0
  claim sheet.places.sum(place => sheet.share(place.person, cost))
    == cost.total(sheet.payer_count(cost))

  first_shares_add_up(sheet, cost, sheet.places.size)
}

proof fn first_shares_add_up(sheet: Sheet, cost: Cost, size: Size) {
  require sheet.payer_count(cost) > 0 and size <= sheet.places.size

  spec amount = cost.booking.amount.units
  spec count = sheet.payer_count(cost)
  spec paying = sheet.places[..size].count(place => place.pays(cost))
  claim sheet.places[..size].sum(place => sheet.share(place.person, cost))
    == match cost.booking.pricing {
      :group => amount / count * paying + min(paying, amount % count)
      :per_person => amount * paying
    }

  if size > 0 { first_shares_add_up(sheet, cost, size - 1) }
}

spec fn has_same_shares(before: Sheet, after: Sheet, cost: Cost) -> Bool {
  every person: Text { after.share(person, cost) == before.share(person, cost) }
}

// A cost's shares depend only on which places pay for it.
proof fn same_payers_same_shares(before: Sheet, after: Sheet, cost: Cost) {
  require before.places.size == after.places.size
  require every i, place in before.places {
    after.places[i].person == place.person and after.places[i].pays(cost) == place.pays(cost)
  }

  claim has_same_shares(before, after, cost)

  prove every person: Text { after.share(person, cost) == before.share(person, cost) } by {
    // Neither sheet's share is larger than the other's.
    if before.position(person) is some(at) {
      more_payers_smaller_share(before, after, cost, at)
      more_payers_smaller_share(after, before, cost, at)
    }
  }
}

spec fn raises_no_other_share(before: Sheet, after: Sheet, cost: Cost, person: Str) -> Bool {
  every other: Text {
    other == person or after.share(other, cost) <= before.share(other, cost)
  }
}

proof fn arrival_raises_no_share(before: Sheet, after: Sheet, cost: Cost, person: Str) {
  require before.places.size <= after.places.size
  require every i, place in after.places {
    if place.person == person {
      place.departure is none
    } else {
      i < before.places.size and identical(place, before.places[i])
    }
  }

  claim raises_no_other_share(before, after, cost, person)

  prove every other: Text {
    other == person or after.share(other, cost) <= before.share(other, cost)
  } by {
    if other != person and after.position(other) is some(at) {
      more_payers_smaller_share(before, after, cost, at)
    }
  }
}

spec fn keeps_payers(before: Sheet, after: Sheet, cost: Cost) -> Bool {
  before.places.size <= after.places.size and every i, place in before.places {
    if place.pays(cost) { after.places[i].pays(cost) }
  }
}

// When other places start paying, a share can't go up, even by gaining a leftover cent.
proof fn more_payers_smaller_share(before: Sheet, after: Sheet, cost: Cost, at: Size) {
  require keeps_payers(before, after, cost) and at < before.places.size
  require after.places[at].pays(cost) == before.places[at].pays(cost)
  claim after.share_at(at, cost) <= before.share_at(at, cost)

  no_fewer_payers(before, after, cost, at)
  no_fewer_payers(before, after, cost, before.places.size)
}

proof fn no_fewer_payers(before: Sheet, after: Sheet, cost: Cost, size: Size) {
  require keeps_payers(before, after, cost) and size <= before.places.size
  claim before.places[..size].count(place => place.pays(cost))
    <= after.places[..size].count(place => place.pays(cost))

  if size > 0 { no_fewer_payers(before, after, cost, size - 1) }
}

// Those who left earlier pay only for locked costs, and a departure moves no share of those.
proof fn departure_raises_no_debt(before: Sheet, after: Sheet, leaver: Str, today: time.Date) {
  require before.is_going(leaver) and not before.is_ahead_of(today)
  require is_fair_departure(before, after, leaver, today)
  require every other: Text {
    other == leaver or identical(after.place_of(other), before.place_of(other))
  }

  claim raises_no_debt(before, after)

  prove every person: Text {
    before.is_going(person) or after.debt_of(person) == before.debt_of(person)
  } by {
    if not before.is_going(person) {
      sum_same(before.costs, cost => after.share(person, cost), cost => before.share(person, cost))
    }
  }
}

proof fn free_departure_is_fair(before: Sheet, after: Sheet, at: Size, today: time.Date) {
  require at < before.places.size and before.price_on(before.places[at].person, today) == 0
  require identical(after.places, before.places.without(at))
    and identical(after.costs, before.costs)

  spec leaver = before.places[at].person
  claim not after.has_place(leaver) and is_fair_departure(before, after, leaver, today)

  prove every cost in before.costs { before.share(leaver, cost) >= 0 }
  prove every cost in before.costs {
    if cost.is_locked(today) { has_same_shares(before, after, cost) }
  } by {
    if cost.is_locked(today) { free_place_moves_no_share(before, after, cost, at) }
  }
}

// If a payer's share is nothing, those ahead of them have taken every cent, one each.
proof fn free_place_moves_no_share(before: Sheet, after: Sheet, cost: Cost, at: Size) {
  require at < before.places.size and before.share_at(at, cost) == 0
  require identical(after.places, before.places.without(at))
  claim has_same_shares(before, after, cost)

  prove every person: Text { after.share(person, cost) == before.share(person, cost) } by {
    if after.position(person) is some(now) {
      if now < at {
        prove before.position(person) == now
        prove identical(after.places[..now], before.places[..now])
      } else {
        prove before.position(person) == now + 1
        prove identical(after.places[..now], before.places[..now + 1].without(at))
      }
    }
  }
}

// Whether this differs from `before` in nothing but its costs' last days.
pub spec fn Sheet.is_redated(self, before: Sheet) -> Bool {
  identical(@places, before.places)
    and @costs.size == before.costs.size
    and every i, was in before.costs {
      (cost, booking) = (@costs[i], @costs[i].booking)
      cost.id == was.id and Booking { ..booking, last_day: was.booking.last_day } == was.booking
    }
}

pub proof fn redating_changes_no_share(before: Sheet, after: Sheet) {
  require after.is_redated(before)
  claim every person: Text {
    after.debt_of(person) == before.debt_of(person)
      and after.turn_of(person) == before.turn_of(person)
  }

  claim every i, was in before.costs {
    after.payer_count(after.costs[i]) == before.payer_count(was) and every person: Text {
      after.share(person, after.costs[i]) == before.share(person, was)
    }
  }
}
