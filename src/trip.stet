// A trip as it's saved.
import time
import tzdata
import server/store
import ./cost { Cents, Cost, Day, Money, Title }
import ./sheet { Sheet, shares_add_up }

pub type Destination = Text where it.char_count() <= 80, "Keep this to 80 characters."
pub type Paid = Money where 0 <= it <= 1_000_000_000, "Enter an amount from 0 to a billion."

// Each of these is counted in hundredths.
pub table Currency | code: Str | label: Str {
  usd              | "USD"     | "US dollar"
  eur              | "EUR"     | "Euro"
  gbp              | "GBP"     | "British pound"
  aud              | "AUD"     | "Australian dollar"
  brl              | "BRL"     | "Brazilian real"
  cad              | "CAD"     | "Canadian dollar"
  dkk              | "DKK"     | "Danish krone"
  inr              | "INR"     | "Indian rupee"
  mxn              | "MXN"     | "Mexican peso"
  nzd              | "NZD"     | "New Zealand dollar"
  nok              | "NOK"     | "Norwegian krone"
  pln              | "PLN"     | "Polish złoty"
  zar              | "ZAR"     | "South African rand"
  sek              | "SEK"     | "Swedish krona"
  chf              | "CHF"     | "Swiss franc"
}

// A trip's name, place and dates. The page also calls its list of who is to pay whom "the plan",
// but to the code those are repayments.
pub data Plan { name: Title, destination: Destination, starts: Day, ends: Day }
  where starts <= ends, "A trip can't end before it starts."

pub data Trip {
  plan: Plan,
  zone: Text,  // The time zone in which each of the trip's days ends.
  currency: Currency,
  organizer: Text,
  link_code: Text,     // The secret part of the invitation link.
  people: List<Text>,  // Everyone who has ever joined, by user id.
  sheet: Sheet,
  // By user id. These are from when a trip kept one total for each person, and no payments.
  old_totals: Map<Text, Paid> = Map(),
  supplier_figures: Map<Text, Map<Text, Paid>> = Map(),  // By cost id, and then by user id.
} where sheet.is_going(organizer)

pub Trip is store.Row { old_totals as "paid" }

// The books go through `people`, so they only add up if this is true. See
// `lists_everyone_for_good`.
pub spec fn Trip.lists_everyone_once(self) -> Bool {
  are_distinct(@people) and every place in @sheet.places { @people.has(place.person) }
}

// Whether this differs from `before` in nothing but its dates and its costs' last days.
pub spec fn Trip.is_redated(self, before: Trip) -> Bool {
  @sheet.is_redated(before.sheet)
    and identical(before, Trip { ..self, plan: before.plan, sheet: before.sheet })
    and @plan.name == before.plan.name
    and @plan.destination == before.plan.destination
}

pub spec fn are_distinct(people: [Text]) -> Bool {
  every i, person in people {
    every j, other in people { i == j or person != other }
  }
}

pub proof fn counted_once(people: [Text], one: Str, amount: Int) {
  require are_distinct(people)
  claim people.sum(person => if person == one { amount } else { 0 })
    == if people.has(one) { amount } else { 0 }

  if people.size > 0 { counted_once(people[..people.size - 1], one, amount) }
}

// Rule 6: no cent is lost or charged twice, since at least the organizer pays for each cost.
pub proof fn every_cost_is_covered(trip: Trip, cost: Cost) {
  spec amount = cost.booking.amount.units
  claim trip.sheet.payer_count(cost) > 0
  claim trip.sheet.places.sum(place => trip.sheet.share(place.person, cost))
    == match cost.booking.pricing {
      :group => amount
      :per_person => amount * trip.sheet.payer_count(cost)
    }

  // Nobody is paid to go, charged more than the whole cost, or charged without having a place.
  claim every person: Text { 0 <= trip.sheet.share(person, cost) <= amount }
  claim every person: Text {
    trip.sheet.has_place(person) or trip.sheet.share(person, cost) == 0
  }

  // Everyone who is going pays the same, but for a leftover cent.
  claim every one: Text {
    every other: Text {
      if trip.sheet.is_going(one) {
        trip.sheet.share(other, cost) <= trip.sheet.share(one, cost) + 1
      }
    }
  }

  shares_add_up(trip.sheet, cost)
}

// Someone who has left is `waiting` while they're held to a cost, and otherwise `former`.
pub type Role = organizer | traveler | waiting | former

pub fn Trip.role_of(self, person: Str) -> Role {
  if not @sheet.has_place(person) { return :former }
  if not @sheet.is_going(person) { return :waiting }
  if person == @organizer { :organizer } else { :traveler }
}

pub fn Trip.day_at(self, moment: Moment) -> time.Date {
  claim day_in(@zone, moment) == result

  day_in(@zone, moment) else panic("a trip's zone is checked when it's created")
}

// Claims call this in place of `day_at`, since they can't rely on code that may panic.
pub fn day_in(zone: Str, moment: Moment) -> time.Date? { tzdata.load(zone)?.to_local(moment).date }

pub fn Trip.is_over(self, today: time.Date) -> Bool { today > @plan.ends }

pub fn Trip.old_total_of(self, person: Str) -> Paid { @old_totals.get(person) else 0 }

pub fn Trip.total_of(self, cost: Cost) -> Cents { cost.total(@sheet.payer_count(cost)) }

// What they've paid this cost's supplier, including any refund that they have yet to collect.
pub fn Trip.paid_toward(self, cost_id: Str, person: Str) -> Paid {
  @supplier_figures.get(cost_id)?.get(person) else 0
}

pub fn Trip.sum_paid(self, cost_id: Str) -> Cents {
  @people.sum(person => @paid_toward(cost_id, person).units)
}
