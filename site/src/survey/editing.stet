// The edits that an analyst can make to a survey. Each names its town, and does nothing if that
// has gone, as it may have in another tab.
import unicode

import ../rules/calendar { MarketDays, Weekday, weekday_of }
import ../rules/money { Charge, Kilos, Price }
import ./survey {
  Change, Closure, Entry, Measure, Road, Survey, SurveyDate, Town, kilogram, road_key,
}

// A quote as it arrives, from a file or from the form.
pub data Report { date: SurveyDate, town: Text, price: Price, measure: Text }

// A report replaces any earlier quote for its town and day. New towns and measures are added.
pub fn add_reports(edit survey: Survey, reports: [Report]) {
  var places = Map<Text, Size>(), by_town = Map<Size, List<Report>>()
  for report in reports {
    if not places.has(report.town) { places[report.town] = adopt_town(edit survey, report) }
    by_town.get_or_insert(places[report.town], []).push(report)
  }

  for place, group in by_town {
    for report in group {
      measure = adopt_measure(edit survey.measures, report.measure)
      survey.towns[place].entries[report.date] = Entry { price: report.price, measure }
    }

    survey.towns[place].guess_stand_in_days()
  }

  drop_idle_measures(edit survey)
}

// Returns the place of a report's town, which is added if it's new.
fn adopt_town(edit survey: Survey, report: Report) -> Size {
  if survey.town_meant_by(report.town) is some(place) { return place }
  stand_in = MarketDays { weekdays: [weekday_of(report.date.day_number())] }
  survey.towns.push(Town(unicode.trim(report.town), :guessed(stand_in)))
  survey.towns.size - 1
}

// Returns the survey's own spelling of a measure, which is added if it's new.
fn adopt_measure(edit measures: List<Measure>, written: Str) -> Text {
  name = unicode.name_key(written)
  if name is "kg" | "kgs" | "kilo" | "kilos" | "kilogram" | "kilograms" { return kilogram }
  if not measures.any(measure => measure.name == name) { measures.push(Measure { name }) }
  name
}

// A mistyped measure goes with its last quote, but one that has been weighed is kept.
fn drop_idle_measures(edit survey: Survey) {
  claim identical(survey, Survey { ..old survey, measures: survey.measures })

  var in_use = Set<Text>()
  for town in survey.towns {
    for name, _ in town.local_weights { in_use.add(name) }
    for _, entry in town.entries { in_use.add(entry.measure) }
  }

  survey.measures.retain(it => it.usual_weight is not none or in_use.has(it.name))
}

pub fn remove_quote(edit survey: Survey, town: Str, date: SurveyDate) {
  place = survey.find_town(town) else return
  _ = survey.towns[place].entries.swap_remove(date)
  survey.towns[place].guess_stand_in_days()
  drop_idle_measures(edit survey)
}

pub fn remove_town(edit survey: Survey, name: Str) {
  // The town goes with its roads, and every other town and road stays as it was.
  claim survey.towns == (old survey.towns).filter(town => town.name != name)
  claim every ends, _ in survey.roads { ends.0 != name and ends.1 != name }
  claim every ends, road in old survey.roads {
    ends.0 == name or ends.1 == name or survey.roads.get(ends) == road
  }

  survey.towns.retain(town => town.name != name)
  survey.roads.retain((ends, _) => ends.0 != name and ends.1 != name)
  drop_idle_measures(edit survey)
}

pub fn set_market_day(edit survey: Survey, town: Str, weekday: Weekday, is_held: Bool) {
  // No other town changes, and nor does any other day of this one's week.
  claim survey.towns.size == (old survey.towns).size
  claim every place, before in old survey.towns {
    if (old survey).find_town(town) == place {
      held = (old survey).market(before).days.weekdays
      every other: Weekday {
        survey.market(survey.towns[place]).days.weekdays.has(other)
          == if other == weekday {
            is_held or every day in held { day == weekday }
          } else {
            held.has(other)
          }
      }
    } else {
      survey.towns[place] == before
    }
  }

  place = survey.find_town(town) else return
  var days = survey.market(survey.towns[place]).days
  if days.set(weekday, is_held) { survey.towns[place].set_market_days(days) }
}

pub fn set_cess(edit survey: Survey, town: Str, cess: Charge) {
  place = survey.find_town(town) else return
  survey.towns[place].cess_per_bag = cess
}

pub fn set_road(edit survey: Survey, a: Str, b: Str, road: Road) {
  claim identical(survey, Survey { ..old survey, roads: survey.roads })
  claim if survey.find_town(a) is some(from) and survey.find_town(b) is some(to) {
    ends = road_key(survey.towns[from].name, survey.towns[to].name)
    survey.roads.get(ends) == road and every other: (Text, Text) {
      other == ends or survey.roads.get(other) == (old survey.roads).get(other)
    }
  } else {
    identical(survey, old survey)
  }

  if survey.find_road(a, b) is some(ends) { survey.roads[ends] = road }
}

// A change as it arrives, from a file or from the form.
pub data RoadChange { ends: (Text, Text), date: SurveyDate, change: Change }

// A change replaces any earlier one for its road and date, blanks and all.
pub fn add_changes(edit survey: Survey, changes: [RoadChange]) {
  claim identical(survey, Survey { ..old survey, roads: survey.roads })

  named = Set.of(changes.map(it => it.ends))
  found = Map.of(named.keys(), ends => (ends, survey.find_road(ends.0, ends.1)))
  for it in changes {
    ends = found[it.ends] else continue
    survey.roads.get_or_insert(ends, Road {}).changes[it.date] = it.change
  }
}

pub fn remove_change(edit survey: Survey, a: Str, b: Str, date: SurveyDate) {
  ends = survey.find_road(a, b) else return
  if edit survey.roads.get(ends) is some(road) { _ = road.changes.swap_remove(date) }
}

// The mistaken change stays if its correction has no road to go to.
pub fn correct_change(edit survey: Survey, mistaken: RoadChange, corrected: RoadChange) {
  if survey.find_road(corrected.ends.0, corrected.ends.1) is none { return }
  remove_change(edit survey, mistaken.ends.0, mistaken.ends.1, mistaken.date)
  add_changes(edit survey, [corrected])
}

// What a closure shuts.
pub type Site = road(Text, Text) | market(Text)

pub fn add_closure(edit survey: Survey, site: Site, closure: Closure) {
  match site {
    :road(a, b) => {
      ends = survey.find_road(a, b) else return
      survey.roads.get_or_insert(ends, Road {}).closures.add(closure)
    }
    :market(town) => {
      place = survey.find_town(town) else return
      survey.towns[place].closures.add(closure)
    }
  }
}

// Any other closure that overlaps it keeps all of its days.
pub fn remove_closure(edit survey: Survey, site: Site, closure: Closure) {
  match site {
    :road(a, b) => {
      ends = survey.find_road(a, b) else return
      if edit survey.roads.get(ends) is some(road) { _ = road.closures.swap_remove(closure) }
    }
    :market(town) => {
      place = survey.find_town(town) else return
      _ = survey.towns[place].closures.swap_remove(closure)
    }
  }
}

pub fn set_usual_weight(edit survey: Survey, name: Str, weight: Kilos?) {
  for edit measure in survey.measures {
    if measure.name == name { measure.usual_weight = weight }
  }
}

pub fn set_local_weight(edit survey: Survey, town: Str, measure: Str, weight: Kilos?) {
  place = survey.find_town(town) else return
  edit weights = survey.towns[place].local_weights
  if weight is some(kilos) { weights[measure] = kilos } else { _ = weights.swap_remove(measure) }
}
