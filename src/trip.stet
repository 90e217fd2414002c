// A trip as it's saved.
import time
import tzdata

// A form shows the message that follows each `where`.
pub type Title = Text
  where not it.is_blank() and it.char_count() <= 80, "Enter a name of up to 80 characters."

pub type Destination = Text where it.char_count() <= 80, "Keep this to 80 characters."
pub type Day = time.Date where 2000 <= it.year <= 2999, "Check the year."

// What the organizer says about a trip.
pub data Plan { name: Title, destination: Destination, starts: Day, ends: Day }
  where starts <= ends, "A trip can't end before it starts."

pub data Trip {
  plan: Plan,
  zone: Text,  // The time zone in which each of the trip's days ends.
  organizer: Text,
}

pub fn Trip.day_at(self, moment: Moment) -> time.Date {
  zone = tzdata.load(@zone) else panic("a trip's zone is checked when it's created")
  zone.to_local(moment).date
}
