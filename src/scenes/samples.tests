// Plain values that tests share. None of them needs a server.
import time
import ../cost { Amount, Booking, Cost, Day, Pricing }
import ../sheet { Sheet }
import ../trip { Plan, Trip }

pub fn march(day: Int) -> Day { time.Date { year: 2027, month: 3, day } }

// The title is the id too.
pub fn booked(title: Str, amount: Amount, last_day: Int, pricing: Pricing = :group) -> Cost {
  Cost { id: title, booking: Booking { title, amount, pricing, last_day: march(last_day) } }
}

pub const chalet = booked("Chalet", 900, 2).booking
pub const van = booked("Van", 300, 4).booking

// A scene starts on March 1, 2027, at 09:00 UTC.
pub const ski_week = Plan {
  name: "Ski week",
  destination: "Chamonix",
  starts: march(20),
  ends: march(27),
}

// It's March 8, so the chalet is locked in and the van isn't. Bo has left, and then Cy.
pub fn sample_trip() -> Trip {
  people: List<Text> = ["ann", "cy", "bo", "di"]
  var sheet = Sheet("ann")
  for person in people[1..] { _ = sheet.join(person) }
  for cost in [booked("Chalet", 900.02, 5), booked("Van", 300, 10)] { sheet.add_cost(cost) }
  for person in ["bo", "cy"] { sheet.leave(person, march(6)) }
  var trip = Trip {
    plan: ski_week,
    zone: "UTC",
    currency: :usd,
    organizer: "ann",
    link_code: "a-code",
    people,
    sheet,
  }

  trip.supplier_figures.get_or_insert("Van", Map())["ann"] = 200
  trip.old_totals["di"] = 100
  trip
}
