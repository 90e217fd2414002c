import ./cost { Booking }
import ./scenes/samples { booked, march }

// Only this module can build or edit a sheet by hand, so these three aren't in scenes/.
pub fn sheet_of(people: [Str], costs: List<Cost>) -> Sheet {
  Sheet { places: people.map(person => Place { person }), costs }
}

// These two let a test make an edit that the sheet's own methods never would.
pub fn forge_places(edit sheet: Sheet, forge: fn(edit List<Place>)) { forge(edit sheet.places) }

pub fn forge_cost(edit sheet: Sheet, at: Size, forge: fn(edit Booking)) {
  forge(edit sheet.costs[at].booking)
}

// What each person with a place owes, in cents.
fn debts(sheet: Sheet) -> Text {
  sheet.places.map(place => "{place.person} {sheet.owed_by(place.person)}").join(", ")
}

test "leftover cents go to the first places" {
  sheet = sheet_of(["ann", "bo", "cy"], [booked("Taxi", 100.01, 5)])
  expect debts(sheet) == "ann 3334, bo 3334, cy 3333"
  expect sheet.owed_by("a stranger") == 0
}

test "a price for each person isn't divided" {
  sheet = sheet_of(["ann", "bo"], [booked("Taxi", 10, 5), booked("Pass", 30, 5, :per_person)])
  expect debts(sheet) == "ann 3500, bo 3500"
}

// ## Leaving

// The chalet can be canceled through March 5, and the van through March 10.
fn three_friends() -> Sheet {
  sheet_of(["ann", "bo", "cy"], [booked("Van", 300, 10), booked("Chalet", 900, 5)])
}

test "leaving is free through a cost's last day, and the others then split it" {
  var sheet = three_friends()
  sheet.leave("bo", march(5))
  expect debts(sheet) == "ann 60000, cy 60000"
}

test "a day later, the leaver keeps their share of that cost alone" {
  var sheet = three_friends()
  sheet.leave("bo", march(6))
  expect debts(sheet) == "ann 45000, bo 30000, cy 45000"
}

test "a leaver's leftover cent stays with them" {
  var sheet = sheet_of(["ann", "bo", "cy"], [booked("Taxi", 100, 5)])
  sheet.leave("ann", march(6))
  expect debts(sheet) == "ann 3334, bo 3333, cy 3333"
}

test "the next rise is the soonest last day that hasn't ended, with every cost that shares it" {
  var sheet = three_friends()
  sheet.costs.push(booked("Pass", 50, 10, :per_person))
  expect sheet.next_rise("bo", march(each(1, 5))) == Rise { after: march(5), price: 30000 }
  expect sheet.next_rise("bo", march(each(6, 10))) == Rise { after: march(10), price: 45000 }
  expect sheet.next_rise("bo", march(11)) is none
  expect sheet_of(["bo"], []).next_rise("bo", march(1)) is none
}

test "a cost of which someone's share is nothing is no rise for them" {
  sheet = sheet_of(["ann", "bo"], [booked("Mint", 0.01, 2), booked("Van", 300, 10)])
  expect sheet.next_rise("bo", march(1)) == Rise { after: march(10), price: 15000 }
}

// ## Joining

test "a newcomer takes over the first leaver's share, and shares the rest" {
  var sheet = three_friends()
  sheet.leave("cy", march(6))
  sheet.leave("bo", march(11))
  expect debts(sheet) == "ann 45000, bo 45000, cy 30000" and sheet.line() == ["cy", "bo"]
  expect sheet.join("di") == "cy"
  expect debts(sheet) == "ann 40000, bo 40000, di 40000"
  expect sheet.join("ed") == "bo"
  expect sheet.join("flo") is none
  expect debts(sheet) == "ann 30000, ed 30000, di 30000, flo 30000"
}

test "people who left on the same day are released in the order that they left" {
  var sheet = three_friends()
  for person in ["cy", "bo"] { sheet.leave(person, march(6)) }
  expect sheet.join("di") == "cy"
}

test "a newcomer isn't spent on someone who left for free" {
  var sheet = three_friends()
  sheet.leave("bo", march(1))
  sheet.leave("cy", march(6))
  expect sheet.join("di") == "cy"
}

test "someone who comes back releases nobody, and loses their turn" {
  var sheet = three_friends()
  for person in ["bo", "cy"] { sheet.leave(person, march(6)) }
  expect sheet.join("cy") is none and sheet.line() == ["bo"]
  sheet.leave("cy", march(6))
  expect sheet.join("bo") is none
  sheet.leave("bo", march(6))
  expect sheet.line() == ["cy", "bo"]
}

test "removing a cost frees just the people who were held to nothing else" {
  var sheet = three_friends()
  sheet.leave("bo", march(6))
  sheet.leave("cy", march(11))
  sheet.remove_cost("Chalet")
  expect debts(sheet) == "ann 15000, cy 15000" and sheet.line() == ["cy"]
}
