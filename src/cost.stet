// One of a trip's costs, and how it's divided.
import time

// A form shows the message that follows each `where`.
pub type Title = Text
  where not it.is_blank() and it.char_count() <= 80, "Enter a name of up to 80 characters."

pub type Day = time.Date where 2000 <= it.year <= 2999, "Check the year."

// This is earlier if `days` is negative, and none if it's outside a Day's years.
pub fn moved_by(day: Day, days: Int) -> Day? { Day.of(try day.plus_days(days)) }

// People type Money, and every share is worked out in whole Cents.
pub type Money = Decimal(2)
pub type Amount = Money where 0 < it <= 10_000_000, "Enter an amount from 0.01 to 10,000,000."
pub type Cents = Int

// A house has one price for the whole group, and a lift pass has a price for each person.
pub type Pricing = group | per_person

// `last_day` is the last day on which the booking can be canceled.
pub data Booking { title: Title, amount: Amount, pricing: Pricing = :group, last_day: Day }

pub data Cost { key id: Text, booking: Booking }

pub fn Cost.is_locked(self, today: time.Date) -> Bool {
  // The rules and the code both call this, so only this claim would notice if it were a day out.
  claim if today <= @booking.last_day { not result } else { result }

  @booking.last_day < today
}

// The share of one of `count` payers, who has `rank` of the others ahead of them.
pub fn Cost.portion(self, count: Size, rank: Size) -> Cents {
  require rank < count

  match @booking.pricing {
    :group => split(@booking.amount.units, count, rank)
    :per_person => @booking.amount.units
  }
}

// What has to be paid in all, if `count` people are paying.
pub fn Cost.total(self, count: Size) -> Cents {
  match @booking.pricing {
    :group => @booking.amount.units
    :per_person => @booking.amount.units * count
  }
}

// The cents that are left over go to the first payers, one each.
fn split(amount: Size, count: Size, rank: Size) -> Cents {
  require rank < count

  // Nobody is a whole cent away from an even share.
  claim (result - 1) * count < amount < (result + 1) * count

  amount / count + Int(rank < amount % count)
}
