// How amounts and days are written.
import locale
import time
import ../../src/trip { Currency }

pub fn money(cents: Int, currency: Currency) -> Text { locale.money_minor(cents, currency.code) }

// This leaves out the year if it's the current one.
pub fn short_date(day: time.Date, today: time.Date) -> Text {
  locale.date(day, if day.year == today.year { :month_and_day } else { :medium })
}

pub fn zone_label(zone: Str) -> Text { zone.replace("_", " ") }
