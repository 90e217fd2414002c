// Adding, changing, moving and removing a cost.
part of sheet

pub fn Sheet.add_cost(edit self, take cost: Cost) {
  claim identical(@places, old @places) and identical(@costs, old @costs + [old cost])
  claim every actor: Text {
    every today: time.Date { is_fair(old self, self, actor, today) }
  }

  if @costs.any(other => other.id == cost.id) { panic("a new cost has a new id") }
  @costs.push(cost)
  prove raises_no_debt(old self, self)
  prove every actor: Text { keeps_turns(old self, self, actor) }
}

// Returns false if the cost is locked in, and this would do more than rename or lower it.
pub fn Sheet.change_cost(edit self, at: Size, booking: Booking, today: time.Date) -> Bool {
  require at < @costs.size

  spec was = old @costs[at]
  spec is_open = today <= was.booking.last_day and not (old self).holds_anyone_to(was)
  claim result == (is_open or is_same_or_cheaper(was.booking, booking))
  claim if result {
    identical(@costs, (old @costs).with_item_at(at, Cost { id: was.id, booking }))
  } else {
    identical(@costs, old @costs)
  }

  claim identical(@places, old @places)
  claim every actor: Text { is_fair(old self, self, actor, today) }

  saved = @costs[at]
  is_worse = booking.amount > saved.booking.amount
    or booking.pricing != saved.booking.pricing
    or booking.last_day != saved.booking.last_day
  if is_worse and @is_fixed(saved, today) { return false }
  @costs[at].booking = booking
  prove raises_no_debt(old self, self)
  prove every actor: Text { keeps_turns(old self, self, actor) }
  true
}

// Moves each cost's last day by `days`, unless the cost is locked in.
pub fn Sheet.move_costs(edit self, days: Int, today: time.Date) {
  claim @is_redated(old self) and every i, was in old @costs {
    spec is_open = today <= was.booking.last_day and not (old self).holds_anyone_to(was)
    time.days_between(was.booking.last_day, @costs[i].booking.last_day)
      == if is_open { days } else { 0 }
  }

  claim every actor: Text { is_fair(old self, self, actor, today) }

  @costs = @costs.map(cost => if @is_fixed(cost, today) { cost } else { moved(cost, days) })
  proof redating_changes_no_share(old self, self)
  prove raises_no_debt(old self, self)
  prove every actor: Text { keeps_turns(old self, self, actor) }
}

fn moved(cost: Cost, days: Int) -> Cost {
  last_day = moved_by(cost.booking.last_day, days)
    else panic("a new last day is between today and the trip's end")
  Cost { ..cost, booking: Booking { ..cost.booking, last_day } }
}

// Anyone who was held to this cost alone leaves the line, so that no newcomer is spent on them.
pub fn Sheet.remove_cost(edit self, cost_id: Str) {
  claim identical(@costs, (old @costs).filter(cost => cost.id != cost_id))
  claim every actor: Text {
    every today: time.Date { is_fair(old self, self, actor, today) }
  }

  @costs.retain(cost => cost.id != cost_id)
  for edit place in @places {
    if edit place.departure is some(departure) { departure.cost_ids.retain(id => id != cost_id) }
  }

  // These steps tell the prover what that loop has done.
  spec let_off = @places
  prove every i, place in old @places {
    let_off[i].person == place.person and let_off[i].departure?.turn == place.departure?.turn
  }

  prove every i, place in old @places {
    if let_off[i].departure is some(now) {
      place.departure is some(was)
        and identical(now.cost_ids, was.cost_ids.filter(id => id != cost_id))
    }
  }

  prove every place in let_off {
    if place.departure is some(departure) {
      every id in departure.cost_ids {
        any cost in @costs { cost.id == id }
      }
    }
  }

  @places.retain(is_in_use)
  proof removal_is_fair(old self, let_off, self, cost_id)
}

fn is_in_use(place: Place) -> Bool { place.departure?.cost_ids.is_empty() != true }
