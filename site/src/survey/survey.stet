// All that the analyst has entered: the towns and their quotes, the measures and the roads. These
// types are what's stored and saved. The parts work out markets and routes from them, and
// theorems.stet has the rules that are proved of a whole survey.
import json { Json }
import time
import unicode

import ../rules/calendar { Day, MarketDays, Period, weekday_of }
import ../rules/closures { Closures }
import ../rules/market { Market, Quote, Schedule }
import ../rules/money { Charge, Kilos, Price }
import ../rules/timeline { Step, Timeline }
import ../rules/trip { Days, Farmer, Route }

part names, market_days, markets, routes, theorems, lemmas

// The one measure that weighs the same everywhere, and so isn't among a survey's `measures`.
pub const kilogram = "kg"

// The date of a quote, a change or a closure. The chart has every day from the first quote to the
// last, so a mistyped century is refused.
pub type SurveyDate = time.Date where 1970 <= it.year <= 2099, "Enter a date from 1970 to 2099."

// The days from `first` to `last`, both included, when a road or a market is shut.
pub data Closure is Json { first: SurveyDate, last: SurveyDate } where first <= last

pub fn Closure.period(self) -> Period {
  Period { first: @first.day_number(), last: @last.day_number() }
}

// A quote as it was written down, before its measure is turned into kilograms.
pub data Entry is Json { price: Price, measure: Text }

// The market days that are stored here aren't always the ones in use, so they're private. Ask
// `Survey.market` for a town's real market days, and `schedule` for where they come from. A town
// that was saved without `has_guessed_days` has set days, since the analyst may have set them.
pub type Town {
  pub key name: Text,
  set_or_stand_in_days: MarketDays,
  has_guessed_days: Bool = false,
  pub cess_per_bag: Charge = 0,
  pub local_weights: Map<Text, Kilos> = Map(),
  pub entries: Map<SurveyDate, Entry> = Map(),
  pub closures: Set<Closure> = Set(),
}

pub Town is Json { set_or_stand_in_days as "market_days" }

pub data Measure is Json { key name: Text, usual_weight: Kilos? = none }

// New figures for a road, from some date. One that's blank stays as it was before. Only this is
// called a change, and anything that the analyst does to a survey is an edit.
pub data Change is Json {
  travel_days: Days? = none,
  haul_per_bag: Charge? = none,
  fare: Charge? = none,
} where travel_days is not none or haul_per_bag is not none or fare is not none

// Each figure holds until one of the `changes` gives another. A blank isn't taken for zero, so a
// road is used only once all three have been filled in.
pub data Road is Json {
  travel_days: Days? = none,
  haul_per_bag: Charge? = none,
  fare: Charge? = none,
  changes: Map<SurveyDate, Change> = Map(),
  closures: Set<Closure> = Set(),
}

pub fn Road.is_complete(self) -> Bool {
  @travel_days is not none and @haul_per_bag is not none and @fare is not none
}

pub data Survey is Json {
  towns: List<Town> = [],
  measures: List<Measure> = [],
  roads: Map<(Text, Text), Road> = Map(),
  has_invented_quotes: Bool = false,
}

// That may be a quote with no weight.
pub fn Survey.has_quote(self, town: Str, date: SurveyDate) -> Bool {
  @town_meant_by(town) is some(place) and @towns[place].entries.has(date)
}

pub fn Survey.road(self, a: Str, b: Str) -> Road {
  claim if @roads.get(road_key(a, b)) is some(entered) {
    result == entered
  } else {
    result.travel_days is none
      and result.haul_per_bag is none
      and result.fare is none
      and result.changes.is_empty()
      and result.closures.is_empty()
  }

  @roads.get(road_key(a, b)) else Road {}
}

pub fn Survey.has_change(self, ends: (Text, Text), date: SurveyDate) -> Bool {
  @roads.get(ends) is some(road) and road.changes.has(date)
}

pub fn Survey.count_quotes(self) -> Int { @towns.sum(town => town.entries.size) }
