// Who may see and do what. Queries and mutations get their trips from these functions, and don't
// test the user themselves.
import server/backend { User }
import server/private_rows
import ./state { State }
import ./trip { Trip }

// Returns none unless the user is on this trip.
pub fn own_trip(db: State, user: User, id: Str) -> Trip? {
  claim if result is some(found) { found.organizer == user.id }

  stored = try db.trips.get(id)
  trip = try stored.read(private_rows.read_as(id))
  if trip.organizer == user.id { trip } else { none }
}
