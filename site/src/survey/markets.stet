// From a town's quotes as they were written to its market, which has just those with a weight.
part of survey

pub fn Survey.weight(self, town: Town, measure: Str) -> Kilos? {
  // A kilogram is a kilogram everywhere. Otherwise a town's own weight comes before the usual one,
  // and nothing is guessed.
  claim if measure == "kg" {
    result == 1
  } else if town.local_weights.has(measure) {
    result == town.local_weights[measure]
  } else if @measures.any(it => it.name == measure) {
    @measures.has(Measure { name: measure, usual_weight: result })
  } else {
    result is none
  }

  if measure == kilogram { return 1 }
  if town.local_weights.get(measure) is some(local) { return local }
  @measures.first_where(it => it.name == measure)?.usual_weight
}

// This is none while nobody has said what the measure weighs, since a guess could invent a gap.
pub fn Survey.convert(self, town: Town, date: SurveyDate, entry: Entry) -> Quote? {
  claim (result is none) == (@weight(town, entry.measure) is none)
  claim if result is some(quote) { @is_quote_for(quote, town, date, entry) }

  weight = try @weight(town, entry.measure)
  Quote { day: date.day_number(), price: entry.price, measure: entry.measure, weight }
}

// Whether a quote is what was written down, on its own date and with its own town's weight.
spec fn Survey.is_quote_for(
  self,
  quote: Quote,
  town: Town,
  date: SurveyDate,
  entry: Entry,
) -> Bool {
  quote.day == date.day_number()
    and quote.price == entry.price
    and quote.measure == entry.measure
    and @weight(town, entry.measure) == quote.weight
}

pub fn Survey.market(self, town: Town) -> Market {
  claim result.has_guessed_days == town.has_guessed_days
  claim if town.has_guessed_days and not result.quotes.is_empty() {
    market.is_guess_from(result.days, result.quotes)
  } else {
    result.days == town.set_or_stand_in_days
  }

  claim every day: Day { result.closures.has(day) == is_shut(town.closures, day) }
  claim every day: Day {
    is_known_end(result.closures.shut_until(day), town.closures, day)
  }

  // Every quote that has a weight reaches the market, and nothing else does.
  claim every date, entry in town.entries {
    @weight(town, entry.measure) is none
      or any quote in result.quotes { @is_quote_for(quote, town, date, entry) }
  }

  claim every quote in result.quotes {
    any date, entry in town.entries { @is_quote_for(quote, town, date, entry) }
  }

  var quotes = List<Quote>()
  for date, entry in town.entries {
    invariant every done, written in town.entries {
      _rest.has(done)
        or @weight(town, written.measure) is none
        or any quote in quotes { @is_quote_for(quote, town, done, written) }
    }

    invariant every quote in quotes {
      any done, written in town.entries { @is_quote_for(quote, town, done, written) }
    }

    if @convert(town, date, entry) is some(quote) { quotes.push(quote) }
  }

  // No two dates share a day, so the market has no reason to drop any of these.
  proof each_date_has_its_own_day(town)

  Market(town.schedule(), merged(town.closures), quotes)
}

// The days from the first quote that has a weight to the last.
pub fn Survey.span(self) -> Period? {
  claim (result is none) == every town in @towns {
    every _, entry in town.entries { @weight(town, entry.measure) is none }
  }

  claim if result is some(period) {
    (every town in @towns {
      every date, entry in town.entries {
        @weight(town, entry.measure) is none or period.first <= date.day_number() <= period.last
      }
    })
      and @has_weighed_quote_on(period.first)
      and @has_weighed_quote_on(period.last)
  }

  days = @towns.flat_map(town => @days_of_weighed_quotes(town))
  Period.between(try days.min(), try days.max())
}

fn Survey.days_of_weighed_quotes(self, town: Town) -> List<Day> {
  claim every date, entry in town.entries {
    @weight(town, entry.measure) is none or result.has(date.day_number())
  }

  claim every day in result {
    any date, entry in town.entries {
      date.day_number() == day and @weight(town, entry.measure) is not none
    }
  }

  var days = List<Day>()
  for date, entry in town.entries {
    if @weight(town, entry.measure) is not none { days.push(date.day_number()) }
  }

  days
}

spec fn Survey.has_weighed_quote_on(self, day: Int) -> Bool {
  any town in @towns {
    any date, entry in town.entries {
      date.day_number() == day and @weight(town, entry.measure) is not none
    }
  }
}

pub fn Survey.count_unweighed(self) -> Int {
  // The chart has its notice just when some quote has been set aside.
  claim (result == 0) == every town in @towns {
    every date, entry in town.entries { @convert(town, date, entry) is not none }
  }

  @towns.sum(town => town.entries.count((_, entry) => @weight(town, entry.measure) is none))
}
