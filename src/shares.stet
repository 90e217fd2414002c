// Who is on a trip's sheet, and what each of them owes.
import time
import server/backend { User }
import ./access
import ./account
import ./cost { Cents }
import ./state { State }
import ./trip { Role }

pub data Payer {
  key id: Text,
  name: Text,
  is_me: Bool,
  role: Role,
  left_on: time.Date?,
  owes: Cents,
}

// Those who are going come first, and then those who are waiting, in their order in line.
export query payers(user: User, db: State, id: Text) -> List<Payer> {
  trip = access.trip(db, user.id, id, :see)
  (trip.sheet.going() + trip.sheet.line()).map(person => Payer {
    id: person,
    name: account.name_of(db, person),
    is_me: person == user.id,
    role: trip.role_of(person),
    left_on: trip.sheet.departure_of(person)?.day,
    owes: trip.sheet.owed_by(person),
  })
}
