// The names that a trip shows for its people. They aren't saved, and yet they never change, since
// `State.rules` only lets a trip's list of people grow at its end, and lets no account be renamed.
import unicode
import ../share/names { key_of }
import ./account
import ./event { Guest }
import ./state { State }

// `names` is by user id.
pub type Roster { names: Map<Text, Text> }
  // Rule 12: no two people are shown under the same name.
  claim are_distinct(@names)

// `people` is everyone who has ever joined the trip, in the order in which they first did.
pub fn Roster.new(db: State, people: [Text]) -> Roster {
  var names = Map<Text, Text>()

  // Each name that's taken has the last number given to a namesake, so that none is tried twice.
  var taken = Map<Text, Int>()
  for person in people {
    invariant are_distinct(names) and every _, name in names { taken.has(key_of(name)) }

    own = account.name_of(db, person)
    var shown = copy own, number = taken.get(key_of(own)) else 1
    while taken.has(key_of(shown)) {
      number += 1
      shown = "{unicode.trim(own)} ({number})"
    }

    taken[key_of(shown)] = 1
    taken[key_of(own)] = number
    names[person] = shown
  }

  Roster { names }
}

pub fn Roster.name_of(self, person: Str) -> Text {
  @names.get(person) else panic("a trip lists everyone who has joined it")
}

pub fn Roster.guest(self, db: State, person: Str) -> Guest {
  Guest {
    name: @names.get(person) else account.name_of(db, person),
    is_new: not @names.has(person),
  }
}

spec fn are_distinct(names: Map<Text, Text>) -> Bool {
  every one, name in names {
    every other, other_name in names { one == other or key_of(name) != key_of(other_name) }
  }
}
