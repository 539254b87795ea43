// Steps that the survey's proofs lean on. The rules themselves are in theorems.stet.
part of survey

proof fn each_date_has_its_own_day(town: Town) {
  claim every a, _ in town.entries {
    every b, _ in town.entries { a == b or a.day_number() != b.day_number() }
  }
}

proof fn Road.latest_step_is_in_force<T: Copy + Equal>(
  self,
  found: Timeline<T>,
  figure: fn(Change) -> T?,
  day: Day,
) {
  require every date, change in @changes {
    figure(change) is none or any step in found.steps { step.day == date.day_number() }
  }

  require every step in found.steps {
    any date, change in @changes {
      step.day == date.day_number() and figure(change) == step.value
    }
  }

  claim @is_in_force(found.on(day), day, found.initial, figure)
}

proof fn Road.same_figure<T: Copy + Equal>(
  self,
  other: Road,
  day: Day,
  own: T,
  others: T,
  initial: T?,
  figure: fn(Change) -> T?,
) {
  require @agrees_until(other, day)
  require @is_in_force(own, day, initial, figure)
    and other.is_in_force(others, day, initial, figure)
  claim own == others
}

proof fn same_known_end(a: Set<Closure>, b: Set<Closure>, in_a: Day, in_b: Day, day: Day) {
  require have_same_begun(a, b, day) and is_known_end(in_a, a, day) and is_known_end(in_b, b, day)
  claim in_a == in_b
}

proof fn markets_agree(before: Survey, town: Town, after: Survey, new: Town, day: Day) {
  require have_same_weighed_quotes(before, town, after, new, day)
  claim market.agree_until(before.market(town), after.market(new), day)

  prove every quote in before.market(town).quotes {
    quote.day > day or after.market(new).quotes.has(quote)
  } by {
    quote_is_in_both(before, town, after, new, day, quote)
  }

  prove every quote in after.market(new).quotes {
    quote.day > day or before.market(town).quotes.has(quote)
  } by {
    quote_is_in_both(after, new, before, town, day, quote)
  }
}

proof fn quote_is_in_both(
  before: Survey,
  town: Town,
  after: Survey,
  new: Town,
  day: Day,
  quote: Quote,
) {
  require have_same_weighed_quotes(before, town, after, new, day)
  require any date, entry in town.entries { before.is_quote_for(quote, town, date, entry) }
  claim quote.day > day or after.market(new).quotes.has(quote)
}
