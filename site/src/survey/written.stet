// Reads what the analyst has written, whether that's in a form's fields or a file's cells.
import csv
import time
import unicode

import ../rules/money { Charge, Hundredths, Price }
import ../rules/trip { Days }
import ./editing { Report, RoadChange }
import ./survey { Change, SurveyDate, road_key }

// Why a quote or a change can't be used.
pub type Mistake =
  | cell_count
  | date
  | town
  | price
  | measure
  | missing_end
  | unknown_town(Text)
  | same_town
  | days
  | hauling
  | fare
  | no_figure

pub fn Mistake.message(self) -> Text {
  match self {
    :cell_count => "It doesn’t have one cell for each column."
    :date => "The date has to be from 1970 to 2099, and written like 2026-06-30."
    :town => "The town is missing."
    :price => "The price has to be from 0.01 to 1,000,000, and written like 3500 or 42.50."
    :measure => "The measure is missing."
    :missing_end => "A town is missing."
    :unknown_town(name) => "{name} isn’t a town in this survey."
    :same_town => "A road needs two different towns."
    :days => "The days have to be a whole number from 0 to 90."
    :hauling => "The hauling has to be from 0 to 1,000,000 whole shillings."
    :fare => "The fare has to be from 0 to 1,000,000 whole shillings."
    :no_figure => "A change needs at least one of days, hauling and fare."
  }
}

pub fn read_report(date: Str, town: Str, price: Str, measure: Str) -> Report fails Mistake {
  Report {
    date: read_date(date) else fail Mistake.date,
    town: read_name(town) else fail Mistake.town,
    price: read_price(price.trim()) else fail Mistake.price,
    measure: read_name(measure) else fail Mistake.measure,
  }
}

// A price that could mean something else is refused.
fn read_price(text: Str) -> Price? {
  plain = text.replace(",", "")
  price = try Price.of(try Hundredths.read(plain))

  // A comma may only separate thousands, so that 42,50 isn't read as 4,250, nor 0,500 as 500.
  if text != plain and (text != plain.with_commas() or price < 1000) { return none }

  // Some write 3.500 for 3,500.
  if 1 <= price < 1000 and text.cut('.').1?.size == 3 { return none }

  // An exponent is a slip of the keys, as in 3e00, or a figure that a spreadsheet has rounded.
  if text.has('e') or text.has('E') { return none }
  price
}

pub data WrittenChange {
  date: Text = "",
  from: Text,
  to: Text,
  days: Text = "",
  hauling: Text = "",
  fare: Text = "",
}

// `towns` has the survey's own spelling of each name that stands for one of its towns.
pub fn read_change(entered: WrittenChange, towns: Map<Text, Text>) -> RoadChange fails Mistake {
  date = read_date(entered.date) else fail Mistake.date
  (from, to) = (read_town(entered.from, towns), read_town(entered.to, towns))
  if from == to { fail Mistake.same_town }
  travel_days = read_figure(entered.days, :days, number => Days.of(number))
  haul_per_bag = read_figure(entered.hauling, :hauling, number => Charge.of(number))
  fare = read_figure(entered.fare, :fare, number => Charge.of(number))
  if travel_days is none and haul_per_bag is none and fare is none { fail Mistake.no_figure }
  RoadChange { ends: road_key(from, to), date, change: Change { travel_days, haul_per_bag, fare } }
}

fn read_town(name: Str, towns: Map<Text, Text>) -> Text {
  if name.is_empty() { fail Mistake.missing_end }
  towns.get(name) else fail Mistake.unknown_town(name)
}

// Only a blank means "as before".
fn read_figure<T>(entered: Str, mistake: Mistake, within_limits: fn(Int) -> T?) -> T? {
  if entered.trim().is_empty() { return none }
  number = read_whole_number(entered) else fail mistake
  some(within_limits(number) else fail mistake)
}

// Only this form is read, since 3/4/2026 is two different days in Nairobi and New York.
pub fn read_date(text: Str) -> SurveyDate? { SurveyDate.of(try time.Date.parse(text.trim())) }

// A comma may only separate thousands, so 4,50 isn't read as 450.
pub fn read_whole_number(entered: Str) -> Int? {
  text = entered.trim()
  number = try text.replace(",", "").parse_digits(10)
  if text.has(',') and text != number.with_commas() { none } else { number }
}

pub fn read_name(text: Str) -> Text? {
  name: Text = unicode.trim(csv.unescape_formula(text))
  if name.is_empty() { none } else { name }
}
