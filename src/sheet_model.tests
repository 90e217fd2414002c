// Plays generated histories on a Sheet and on a plain model. The model has no places: it keeps a
// list of payers for each cost, and a queue.
import ./cost { Amount, Pricing }
import ./sheet { Sheet, booked, march, sheet_of }
import ./state { sample_trip }
import ./trip_rules { Change }

type Friend = bo | cy | di | ed | flo
type Slot = Int where 0 <= it < 3
type LastDay = Int where 1 <= it <= 5
type Step = come_or_go(Friend) | add_or_remove(Slot, Amount, LastDay, Pricing) | next_day

data ModelCost { last_day: Int, payers: List<Text> }

data Model {
  day: Int = 2,
  going: List<Text> = ["ann"],
  queue: List<Text> = [],
  costs: Map<Text, ModelCost> = Map(),
}

fn Model.leave(edit self, person: Str) {
  @going.retain(other => other != person)
  for _, edit cost in @costs {
    if @day <= cost.last_day { cost.payers.retain(other => other != person) }
  }

  if @costs.any((_, cost) => cost.payers.has(person)) { @queue.push(person) }
}

fn Model.join(edit self, person: Str) {
  replaced = Text(if @queue.has(person) { person } else { @queue.first() else "" })
  @queue.retain(other => other != replaced)
  @going.push(person)
  for _, edit cost in @costs {
    cost.payers.retain(other => other != replaced)
    cost.payers.push(person)
  }
}

fn Model.remove_cost(edit self, id: Str) {
  _ = @costs.swap_remove(id)
  @queue = @queue.filter(person => @costs.any((_, cost) => cost.payers.has(person)))
}

fn take_step(edit sheet: Sheet, edit model: Model, step: Step) {
  match step {
    :come_or_go(friend) if model.going.has(friend.name) => {
      sheet.leave(friend.name, march(model.day))
      model.leave(friend.name)
    }
    :come_or_go(friend) => {
      _ = sheet.join(friend.name)
      model.join(friend.name)
    }
    :add_or_remove(slot, _, _, _) if model.costs.has("{slot}") => {
      sheet.remove_cost("{slot}")
      model.remove_cost("{slot}")
    }
    :add_or_remove(slot, amount, last_day, pricing) => {
      sheet.costs.push(booked("{slot}", amount, last_day, pricing))
      model.costs["{slot}"] = ModelCost { last_day, payers: model.going }
    }
    :next_day => model.day = min(model.day + 1, 6)
  }
}

test "the sheet agrees with the model, and no rule refuses a fair change" (steps: List<Step>) {
  var trip = sample_trip(), model = Model {}
  trip.sheet = sheet_of(["ann"], [])
  for step in Friend.all.map(friend => Step.come_or_go(friend))[..3] + steps {
    before = copy trip
    take_step(edit trip.sheet, edit model, step)

    expect trip.sheet.line() == model.queue and trip.sheet.going().sorted() == model.going.sorted()
    for cost in trip.sheet.costs {
      payers = model.costs.get(cost.id)?.payers else []
      expect trip.sheet.payer_count(cost) == payers.size
      expect payers.sum(person => trip.sheet.share(person, cost)) == cost.total(payers.size)
    }

    actor = if step is :come_or_go(friend) { friend.name } else { "ann" }
    change = Change { before, after: trip, actor, today: march(model.day) }
    expect change.respects_organizer() and change.keeps_locked_costs()
    expect change.moves_only_the_actor() and change.keeps_the_line()
    expect change.raises_no_locked_share() and change.holds_leaver_to_locked_costs()
    expect change.raises_no_leavers_debt()
  }
}
