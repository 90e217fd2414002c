// A plain model of who has paid what, written from NOTES.md. It takes the shares from the Model,
// and calls none of the books' code. Amounts are in cents, and Ann organizes.
import ./model { Model, Slot }

pub type Someone = ann | bo | cy | di | ed
pub type Sum = Int where 1 <= it <= 120_00
pub type Figure = Int where 0 <= it <= 120_00

// `confirm` and `cancel` are tried on the oldest unconfirmed payment.
pub type Dealing =
  | pay_supplier(Slot, Someone, Figure)
  | record(by: Someone, sender: Someone, receiver: Someone, Sum)
  | confirm(by: Someone)
  | cancel(by: Someone)

pub data Cash { sender: Text, receiver: Text, amount: Int }

pub data Purse {
  people: List<Text>,                       // In order of first joining.
  figures: Map<(Text, Text), Int> = Map(),  // By cost and person.
  unconfirmed: List<Cash> = [],
  confirmed: List<Cash> = [],
}

pub fn Purse.figure(self, id: Text, person: Text) -> Int { @figures.get((id, person)) else 0 }

// What the cost's supplier has been paid over its total. It's negative if they're still due some.
fn Purse.excess(self, model: Model, id: Text) -> Int {
  @people.sum(person => @figure(id, person) - model.share(person, id))
}

fn is_concerned(person: Str, cash: Cash) -> Bool {
  person == "ann" or person == cash.sender or person == cash.receiver
}

fn can_vouch(person: Str, cash: Cash) -> Bool {
  person == cash.receiver or (person == "ann" and cash.sender != "ann")
}

// Someone who has gone knows only of those in their own repayments and payments.
pub fn Purse.knows_of(self, model: Model, person: Str, other: Str) -> Bool {
  if model.going.has(person) or model.queue.has(person) { return @people.has(other) }
  (@repayments(model) + @unconfirmed + @confirmed).any(cash => {
    pair = [cash.sender, cash.receiver]
    pair.has(person) and pair.has(other)
  })
}

// Returns false if it's refused.
pub fn Purse.attempt(edit self, model: Model, dealing: Dealing) -> Bool {
  match dealing {
    :pay_supplier(slot, person, figure) => {
      id: Text = "{slot}"
      if not model.costs.has(id) or not @people.has(person.name) { return false }
      rise = figure - @figure(id, person.name)
      if rise > 0 and @excess(model, id) + rise > 0 { return false }
      @figures[(id, Text(person.name))] = figure
    }
    :record(by, sender, receiver, amount) => {
      cash = Cash { sender: sender.name, receiver: receiver.name, amount }
      are_known = [sender, receiver].all(it => @knows_of(model, by.name, it.name))
      if sender == receiver or not are_known or not is_concerned(by.name, cash) { return false }
      if can_vouch(by.name, cash) { @confirmed.push(cash) } else { @unconfirmed.push(cash) }
    }
    :confirm(by) => {
      if @unconfirmed.is_empty() or not can_vouch(by.name, @unconfirmed[0]) { return false }
      @confirmed.push(@unconfirmed.remove(0))
    }
    :cancel(by) => {
      if @unconfirmed.is_empty() or not is_concerned(by.name, @unconfirmed[0]) { return false }
      _ = @unconfirmed.remove(0)
    }
  }

  true
}

pub fn Purse.due(self, model: Model) -> Int {
  model.costs.keys().sum(id => max(-@excess(model, id), 0))
}

// Each gets what those before them have left of the excess, up to their own surplus.
pub fn Purse.refunds(self, model: Model, person: Text) -> Int {
  at = @people.find(person) else panic("they've joined")
  model.costs.keys().sum(id => {
    surpluses = @people.map(other => max(@figure(id, other) - model.share(other, id), 0))
    (@excess(model, id) - surpluses[..at].sum()).clamp(0, surpluses[at])
  })
}

pub fn Purse.balance(self, model: Model, person: Text) -> Int {
  to_suppliers = model.costs.keys().sum(id => @figure(id, person)) - @refunds(model, person)
  sent = @confirmed.filter(cash => cash.sender == person).sum(cash => cash.amount)
  received = @confirmed.filter(cash => cash.receiver == person).sum(cash => cash.amount)
  model.owed(person) - (to_suppliers + sent - received)
}

pub fn Purse.repayments(self, model: Model) -> List<Cash> {
  var left = @people.map(person => @balance(model, person)), repayments = List<Cash>()
  left[0] -= @due(model)
  while left.find_where(it => it > 0) is some(owing) {
    owed = left.find_where(it => it < 0) else panic("the balances add up")
    amount = min(left[owing], -left[owed])
    repayments.push(Cash { sender: @people[owing], receiver: @people[owed], amount })
    left[owing] -= amount
    left[owed] += amount
  }

  expect left.all(it => it == 0)
  repayments
}
