// What has happened on a trip, so that everyone can see why their share has changed.
import time
import server/backend { User }
import ./access
import ./event { Deed }
import ./roster { Roster }
import ./state { State }

const page_size = 50

pub data ListedEvent { key id: Text, day: time.Date, name: Text, deed: Deed }

// The page shows each event as a line, hence `lines`. `next` is what to pass as `before` for older
// ones, if there are any.
pub data Page { lines: List<ListedEvent>, next: Text? }

export query newest(user: User, db: State, id: Text, before: Text?) -> Page {
  roster = Roster(db, access.trip(db, user.id, id, :see).people)
  page = access.events(db, user.id, id, before else "", page_size)
  listed = page.items.map(((event_id, event)) => ListedEvent {
    id: event_id,
    day: event.day,
    name: roster.name_of(event.actor),
    deed: event.deed,
  })

  Page { lines: listed, next: page.next }
}
