// Plays generated histories on a Sheet and on the plain model.
import ./model { Friend, Model, Step, opening }
import ./scenes/samples { booked, march, sample_trip }
import ./sheet { Rise, Sheet, sheet_of }
import ./trip_rules { Change }

// The model has already taken this step, which moved the trip by `days`.
fn take_step(edit sheet: Sheet, model: Model, step: Step, days: Int) {
  match step {
    :come_or_go(friend) if sheet.is_going(friend.name) => sheet.leave(friend.name, march(model.day))
    :come_or_go(friend) => _ = sheet.join(friend.name)
    :book(slot, _, _, _) | :reprice(slot, _) => {
      deal = model.costs.get("{slot}")?.deal else panic("it was booked")
      cost = booked("{slot}", deal.amount, deal.last_day, deal.pricing)
      match sheet.costs.find_where(saved => saved.id == cost.id) {
        some(at) => expect sheet.change_cost(at, cost.booking, march(model.day))
        none => sheet.add_cost(cost)
      }
    }
    :remove(slot) => sheet.remove_cost("{slot}")
    :move_trip(_) => sheet.move_costs(days, march(model.day))
    :next_day => {}
  }
}

fn expect_same(sheet: Sheet, model: Model) {
  expect sheet.line() == model.queue and sheet.going().sorted() == model.going.sorted()
  expect sheet.costs.map(cost => cost.id).sorted() == model.costs.keys().sorted()
  for cost in sheet.costs {
    payers = model.costs.get(cost.id)?.payers else []
    expect model.costs.get(cost.id)?.deal.last_day == Int(cost.booking.last_day.day)
    expect sheet.payer_count(cost) == payers.size
    expect payers.sum(person => sheet.share(person, cost)) == cost.total(payers.size)
  }

  for person in [Text("ann")] + Friend.all.map(friend => Text(friend.name)) {
    for cost in sheet.costs {
      expect sheet.share(person, cost) == model.share(person, cost.id)
    }

    expect sheet.price_of_leaving(person, march(model.day)) == model.price(person, model.day)
    expect sheet.rises(person, march(model.day))
      == model.rises(person).map(((day, price)) => Rise { after: march(day), price })
  }
}

test "the sheet agrees with the model, and no rule refuses a fair change" (steps: List<Step>) {
  var trip = sample_trip(), model = Model {}
  trip.sheet = sheet_of(["ann"], [])
  only_joins = Friend.all.map(friend => Step.come_or_go(friend))[..3]
  for step in each(only_joins, opening) + steps {
    started = copy model.starts
    if model.play(step) != :done { continue }
    before = copy trip
    take_step(edit trip.sheet, model, step, model.starts - started)
    expect_same(trip.sheet, model)

    actor = if step is :come_or_go(friend) { friend.name } else { "ann" }
    change = Change { before, after: trip, actor, today: march(model.day) }
    expect change.respects_organizer() and change.keeps_locked_costs()
    expect change.moves_only_the_actor() and change.keeps_the_line()
    expect change.raises_no_locked_share() and change.holds_leaver_to_locked_costs()
    expect change.raises_no_leavers_debt()
  }
}
