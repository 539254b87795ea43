// How days and amounts are written on the page.
import time

import ./rules/calendar { Day, Period, weekday_of }
import ./rules/market { Quote }
import ./rules/money { Hundredths }
import ./survey/survey { kilogram }

pub const weekday_names = ["Mon", "Tue", "Wed", "Thu", "Fri", "Sat", "Sun"]

const month_names = [
  "Jan", "Feb", "Mar", "Apr", "May", "Jun", "Jul", "Aug", "Sep", "Oct", "Nov", "Dec",
]

pub fn date_of(day: Day) -> time.Date { time.Date.from_day_number(day) }

pub fn month(day: Day) -> Text { month_names[date_of(day).month - 1] }

pub fn day_and_month(day: Day) -> Text { "{date_of(day).day} {month(day)}" }

pub fn with_weekday(day: Day) -> Text { "{weekday_names[weekday_of(day)]} {day_and_month(day)}" }

pub fn with_year(day: Day) -> Text { "{day_and_month(day)} {date_of(day).year}" }

pub fn period(days: Period) -> Text { "{with_year(days.first)} to {with_year(days.last)}" }

pub fn road(ends: (Text, Text)) -> Text { "{ends.0} – {ends.1}" }

pub fn counted(count: Int, noun: Str) -> Text {
  if count == 1 { "1 {noun}" } else { "{count.with_commas()} {noun}s" }
}

pub fn signed(amount: Int) -> Text {
  sign = if amount > 0 { "+" } else if amount < 0 { "−" } else { "" }
  "{sign}{amount.abs().with_commas()}"
}

pub fn signed_or_dash(amount: Int?) -> Text { amount.map(signed) else "—" }

pub fn percent(share: Int?) -> Text { share.map(it => "{it}%") else "—" }

pub fn decimal(number: Hundredths) -> Text {
  text = "{number}".with_commas()
  text.strip_suffix(".00") else text
}

pub fn as_quoted(quote: Quote) -> Text {
  price = "KSh {decimal(quote.price)} per {quote.measure}"
  if quote.measure == kilogram { price } else { "{price} of {decimal(quote.weight)} kg" }
}

expect with_year(20_605) == "1 Jun 2026" and with_weekday(20_604) == "Sun 31 May"
expect [-1200, 0, 5].map(signed) == ["−1,200", "0", "+5"]
expect decimal(1200) == "1,200" and decimal(42.5) == "42.50"
