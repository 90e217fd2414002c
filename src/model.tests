// A plain model of a trip, written from NOTES.md. It calls none of the sheet's code, and has no
// places: it keeps a list of payers for each cost, and a queue. Its days are those of March 2027.
import ./cost { Amount, Pricing }
import ./request { Status }

pub type Friend = bo | cy | di | ed | flo
pub type Slot = Int where 0 <= it < 3
pub type LastDay = Int where 1 <= it <= 5
pub type FirstDay = Int where 18 <= it <= 22
pub data Deal { amount: Amount, last_day: Int, pricing: Pricing }

// Ann organizes. `book` adds the slot's cost or changes all of it, and `reprice` just its amount.
pub type Step =
  | come_or_go(Friend)
  | book(Slot, Amount, LastDay, Pricing)
  | reprice(Slot, Amount)
  | remove(Slot)
  | move_trip(FirstDay)
  | next_day

// Generated steps follow these, so that they start with a locked cost, an open one and a line.
pub const opening: List<Step> = [
  :book(0, 100.03, 1, :group),
  :book(1, 0.05, 2, :group),
  :come_or_go(:bo),
  :come_or_go(:cy),
  :come_or_go(:di),
  :come_or_go(:cy),
]

pub data ModelCost { deal: Deal, payers: List<Text> }

pub data Model {
  day: Int = 2,
  starts: Int = 20,
  going: List<Text> = ["ann"],
  queue: List<Text> = [],
  costs: Map<Text, ModelCost> = Map(),
  cent_order: List<Text> = ["ann"],  // Leftover cents go to people in this order.
  requests: Map<Text, Status> = Map(),
}

pub type Outcome = done | no_such_cost | locked_in | would_lock

pub fn Model.play(edit self, step: Step) -> Outcome {
  match step {
    :come_or_go(friend) if @going.has(friend.name) => @leave(friend.name)
    :come_or_go(friend) => @join(friend.name)
    :book(slot, amount, last_day, pricing) =>
      return @book("{slot}", Deal { amount, last_day, pricing })
    :reprice(slot, amount) => {
      deal = @costs.get("{slot}")?.deal else return :no_such_cost
      return @book("{slot}", Deal { ..deal, amount })
    }
    :remove(slot) => return @remove("{slot}")
    :move_trip(starts) => return @move_trip(starts)
    :next_day => @day = min(@day + 1, 6)
  }

  :done
}

fn Model.leave(edit self, person: Str) {
  is_free = @price(person, @day) == 0
  @going.retain(other => other != person)
  for _, edit cost in @costs {
    if is_free or @day <= cost.deal.last_day { cost.payers.retain(other => other != person) }
  }

  if not is_free { @queue.push(person) }
}

fn Model.join(edit self, person: Str) {
  replaced = Text(if @queue.has(person) { person } else { @queue.first() else "" })
  @queue.retain(other => other != replaced)
  @going.push(person)
  @requests.retain((guest, _) => guest != person)
  for _, edit cost in @costs {
    cost.payers.retain(other => other != replaced)
    cost.payers.push(person)
  }

  if replaced != person { @cent_order.retain(other => other != person) }
  if @cent_order.find(replaced) is some(at) {
    @cent_order[at] = person
  } else {
    @cent_order.push(person)
  }
}

fn Model.book(edit self, id: Str, deal: Deal) -> Outcome {
  if @costs.get(id)?.deal is some(was) and was.last_day < @day {
    if deal.amount > was.amount or Deal { ..deal, amount: was.amount } != was { return :locked_in }
  }

  @costs.get_or_insert(id, ModelCost { deal, payers: @going }).deal = deal
  :done
}

fn Model.remove(edit self, id: Str) -> Outcome {
  if @costs.swap_remove(id) is none { return :no_such_cost }
  @queue = @queue.filter(person => @costs.any((_, cost) => cost.payers.has(person)))
  :done
}

fn Model.move_trip(edit self, starts: Int) -> Outcome {
  var costs = copy @costs
  for _, edit cost in costs {
    if cost.deal.last_day < @day { continue }
    cost.deal.last_day += starts - @starts
    if cost.deal.last_day < @day { return :would_lock }
  }

  @costs = costs
  @starts = starts
  :done
}

// Each payer in turn takes an even part of what's left, rounded up.
pub fn Model.share(self, person: Str, id: Str) -> Int {
  cost = @costs.get(id) else return 0
  if not cost.payers.has(person) { return 0 }
  if cost.deal.pricing is :per_person { return cost.deal.amount.units }

  var left: Int = cost.deal.amount.units
  for done, payer in @cent_order.filter(other => cost.payers.has(other)) {
    part = left.ceil_div(cost.payers.size - done)
    if payer == person { return part }
    left -= part
  }

  panic("every payer has a turn")
}

pub fn Model.owed(self, person: Str) -> Int { @costs.keys().sum(id => @share(person, id)) }

pub fn Model.price(self, person: Str, day: Int) -> Int {
  @costs.map((id, cost) => if cost.deal.last_day < day { @share(person, id) } else { 0 }).sum()
}

// Each day after which the price is different, with what it then is. A move can take a last day as
// far as the 9th.
pub fn Model.rises(self, person: Str) -> List<(Int, Int)> {
  var rises = List<(Int, Int)>()
  for day in @day..=9 {
    tomorrow = @price(person, day + 1)
    if tomorrow != @price(person, day) { rises.push((day, tomorrow)) }
  }

  rises
}

// ## Requests

// `press` is a try at joining or leaving, whether or not they've been approved.
pub type RequestStep =
  | ask(Friend)
  | answer(Friend, is_approved: Bool)
  | press(Friend)
  | replace_link

fn Model.would_release(self, person: Str) -> Bool {
  not (@going.has(person) or @queue.has(person) or @queue.is_empty())
}

pub fn Model.is_kept_out(self, person: Str) -> Bool {
  @would_release(person) and @requests.get(person) != :approved
}

// Returns false if it's refused.
pub fn Model.attempt(edit self, step: RequestStep) -> Bool {
  match step {
    :ask(friend) if @requests.has(friend.name) => {}
    :ask(friend) if @would_release(friend.name) => @requests[friend.name] = :unanswered
    :answer(friend, true) if @requests.has(friend.name) => @requests[friend.name] = :approved
    :answer(friend, false) if @requests.has(friend.name) => @requests[friend.name] = :declined
    :press(friend) if not @is_kept_out(friend.name) => _ = @play(:come_or_go(friend))
    :replace_link => @requests = Map()
    else => return false
  }

  true
}

// ## Names

// These are chosen to clash, with each other and with the numbers that they're given.
pub table Spelling | text: Str {
  plain            | "Cy"
  shouted          | "CY"
  padded           | " cy  "
  second           | "Cy (2)"
  third            | "cy (3) "
  second_second    | "CY (2) (2)"
  organizers       | "Ann"
  other            | "Di"
  overridden       | "\u{202e}yC"
  marked           | "C\u{200f}y\u{2067}"
  blank_cell       | "Cy\u{2800}"
  second_by_cell   | "Cy\u{2800}(2)"
}

// A Spelling as it's drawn.
pub fn drawn(typed: Str) -> Text {
  var name = typed.replace("\u{2800}", " ")
  for control in ["\u{202e}", "\u{200f}", "\u{2067}"] { name = name.replace(control, "") }
  name
}

// What people are shown as, if they first join in this order. It only knows Spellings.
pub fn shown_names(typed: [Text]) -> List<Text> {
  var shown = List<Text>()
  for name in typed.map(it => drawn(it)) {
    choices = [copy name] + List.filled_by(typed.size, i => Text("{name.trim()} ({i + 2})"))
    free = choices.filter(choice => {
      not shown.any(other => other.trim().equals_no_case_ascii(choice.trim()))
    })

    shown.push(free[0])
  }

  shown
}
