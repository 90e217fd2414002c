// How amounts and days are written.
import locale
import time
import ../../share/names { isolated }
import ../../src/event { Transfer }
import ../../src/trip { Currency }

pub fn money(cents: Int, currency: Currency) -> Text { locale.money_minor(cents, currency.code) }

pub fn payment_label(transfer: Transfer, currency: Currency) -> Text {
  "{money(transfer.amount, currency)} from {isolated(transfer.sender)} to {isolated(transfer.receiver)}"
}

// This leaves out the year if it's that of `known`, which is today or a date that's shown with it.
pub fn short_date(day: time.Date, known: time.Date) -> Text {
  locale.date(day, if day.year == known.year { :month_and_day } else { :medium })
}

// Both days have their year.
pub fn date_range(first: time.Date, last: time.Date) -> Text {
  "{locale.date(first)} – {locale.date(last)}"
}

// `days` is negative for a move to an earlier date.
pub fn move_text(days: Int) -> Text {
  "{days.abs().with_noun("day", "days")} {if days < 0 { "earlier" } else { "later" }}"
}

pub fn zone_label(zone: Str) -> Text { zone.replace("_", " ") }

pub fn day_after(day: time.Date) -> time.Date {
  day.plus_days(1) else panic("a trip's days are before the year 3000")
}

// When the person with this turn in line will be released.
pub fn release_text(turn: Int) -> Text {
  if turn == 1 { "as soon as someone new joins" } else { "once {turn} new people have joined" }
}
