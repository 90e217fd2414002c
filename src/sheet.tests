import ./cost { Amount, Booking, Day, Pricing }

pub fn march(day: Int) -> Day { time.Date { year: 2027, month: 3, day } }

// The title is the id too.
pub fn booked(title: Str, amount: Amount, last_day: Int, pricing: Pricing = :group) -> Cost {
  Cost { id: title, booking: Booking { title, amount, pricing, last_day: march(last_day) } }
}

pub fn sheet_of(people: [Str], costs: List<Cost>) -> Sheet {
  Sheet { places: people.map(person => Place { person }), costs }
}

// What each person with a place owes, in cents.
pub fn debts(sheet: Sheet) -> Text {
  sheet.places.map(place => "{place.person} {sheet.owed_by(place.person)}").join(", ")
}

test "leftover cents go to the first places" {
  sheet = sheet_of(["ann", "bo", "cy"], [booked("Taxi", 100.01, 5)])
  expect debts(sheet) == "ann 3334, bo 3334, cy 3333"
  expect sheet.owed_by("a stranger") == 0
}

test "a price for each person isn't divided" {
  sheet = sheet_of(["ann", "bo"], [booked("Taxi", 10, 5), booked("Pass", 30, 5, :per_person)])
  expect debts(sheet) == "ann 3500, bo 3500"
}
