// A town's market days are of one of three kinds.
//
// - Set days are the analyst's or the sample's. They're stored, and no quote alters them.
// - Guessed days follow the weighed quotes. They aren't stored, since `Market.new` works them out.
// - Stand-in days take the place of guessed ones while no quote has a weight. They follow all of
//   the town's quotes, and are stored so that they outlast its last one.
part of survey

pub fn Town.new(name: Text, schedule: Schedule) -> Town {
  match schedule {
    :set(days) => Town { name, set_or_stand_in_days: days }
    :guessed(stand_in) => Town { name, set_or_stand_in_days: stand_in, has_guessed_days: true }
  }
}

pub fn Town.schedule(self) -> Schedule {
  if @has_guessed_days { :guessed(@set_or_stand_in_days) } else { :set(@set_or_stand_in_days) }
}

pub fn Town.set_market_days(edit self, days: MarketDays) {
  @set_or_stand_in_days = days
  @has_guessed_days = false
}

// Whatever adds or removes a town's quotes calls this afterward.
pub fn Town.guess_stand_in_days(edit self) {
  // Days that the analyst has set are never guessed over.
  claim identical(self, Town { ..old self, set_or_stand_in_days: @set_or_stand_in_days })
  claim @has_guessed_days or @set_or_stand_in_days == old @set_or_stand_in_days

  if not @has_guessed_days or @entries.is_empty() { return }
  var counts: [Size; 7] = [0; 7]
  for date, _ in @entries { counts[weekday_of(date.day_number())] += 1 }

  @set_or_stand_in_days = MarketDays.guess(counts)
}
