// Any run of edits, against a plain model that keeps each thing that was entered under its own key.
import ../june { date_in_june }
import ../rules/calendar { Weekday }
import ../rules/money { Charge, Kilos, Price }
import ../rules/trip { Farmer }
import ../steps { shut_market }
import ./editing { Report, RoadChange, Site }
import ./survey { Change, Closure, Entry, Road, Survey, SurveyDate, Town }
import ./survey_file { SurveyFile }

// With so few towns, measures and days, the edits often meet.
table Place | title: Str | retyped: Str {
  bomet     | "Bomet"    | "BOMET "
  kisii     | "Kisii"    | " kisii"
  narok     | "Narok"    | "nAROK"
}

table Unit | retyped: Str {
  tin      | " Tin"
  bag      | "BAG"
  kg       | "Kilos"
}

// The dates are a Monday to a Thursday, so each is its own weekday.
type Date = Int where 0 <= it <= 3

data Heard { place: Place, date: Date, price: Price, unit: Unit, is_retyped: Bool }

data Changed { a: Place, b: Place, date: Date, change: Change }

fn Changed.as_entered(self) -> RoadChange {
  RoadChange { ends: (@a.title, @b.retyped), date: date_of(@date), change: @change }
}

type Edit =
  | add(List<Heard>)
  | remove_quote(Place, Date)
  | remove_town(Place)
  | cess(Place, Charge)
  | market_day(Place, Weekday, Bool)
  | road(Place, Place, Road)
  | add_changes(List<Changed>)
  | remove_change(Place, Place, Date)
  | correct_change(Changed, Changed)
  | shut_road(Place, Place, Date, Date, is_added: Bool)
  | shut_market(Place, Date, Date, is_added: Bool)
  | usual_weight(Unit, Kilos?)
  | local_weight(Place, Unit, Kilos?)

data Ledger {
  towns: List<Place> = [],
  quotes: Map<(Place, Date), (Price, Unit)> = Map(),
  cess: Map<Place, Charge> = Map(),
  market_days: Set<(Place, Weekday)> = Set(),
  has_set_days: Set<Place> = Set(),
  roads: Map<(Place, Place), Road> = Map(),
  shut_markets: Set<(Place, Closure)> = Set(),
  usual: Map<Unit, Kilos> = Map(),
  local: Map<(Place, Unit), Kilos> = Map(),
}

fn date_of(date: Date) -> SurveyDate { date_in_june(1 + date) }

// A measure can be weighed once a quote has used it, and until nothing refers to it.
fn Ledger.lists(self, unit: Unit) -> Bool {
  unit != :kg
    and (@usual.has(unit)
      or @local.any((key, _) => key.1 == unit)
      or @quotes.any((_, quote) => quote.1 == unit))
}

fn Ledger.weight(self, place: Place, unit: Unit) -> Kilos? {
  if unit == :kg { 1 } else { @local.get((place, unit)) else @usual.get(unit) }
}

fn Ledger.edit_road(edit self, a: Place, b: Place, make_edit: fn(edit Road)) {
  if not @towns.has(a) or not @towns.has(b) { return }
  var road = @roads.get((a, b)) else Road {}
  make_edit(edit road)
  @roads[(a, b)] = road
  @roads[(b, a)] = road
}

fn Ledger.add_change(edit self, changed: Changed) {
  @edit_road(changed.a, changed.b, road => road.changes[date_of(changed.date)] = changed.change)
}

fn Ledger.remove_change(edit self, a: Place, b: Place, date: Date) {
  @edit_road(a, b, road => road.changes.retain((since, _) => since != date_of(date)))
}

fn closure_between(a: Date, b: Date) -> Closure {
  Closure { first: date_of(min(a, b)), last: date_of(max(a, b)) }
}

fn set_closure(edit survey: Survey, site: Site, closure: Closure, is_added: Bool) {
  if is_added {
    editing.add_closure(edit survey, site, closure)
  } else {
    editing.remove_closure(edit survey, site, closure)
  }
}

fn make(step: Edit, edit survey: Survey, edit ledger: Ledger) {
  match step {
    :add(batch) => add(batch, edit survey, edit ledger)
    :remove_quote(place, date) => {
      editing.remove_quote(edit survey, place.title, date_of(date))
      _ = ledger.quotes.swap_remove((place, date))
    }
    :remove_town(place) => {
      editing.remove_town(edit survey, place.title)
      ledger.towns.retain(it => it != place)
      ledger.quotes.retain((key, _) => key.0 != place)
      ledger.market_days.retain(key => key.0 != place)
      ledger.roads.retain((ends, _) => ends.0 != place and ends.1 != place)
      ledger.shut_markets.retain(key => key.0 != place)
      ledger.local.retain((key, _) => key.0 != place)
      _ = ledger.cess.swap_remove(place)
      _ = ledger.has_set_days.swap_remove(place)
    }
    :cess(place, cess) => {
      editing.set_cess(edit survey, place.title, cess)
      if ledger.towns.has(place) { ledger.cess[place] = cess }
    }
    :market_day(place, weekday, is_held) => {
      editing.set_market_day(edit survey, place.title, weekday, is_held)
      leaves_a_day = is_held or ledger.market_days.any(key => key.0 == place and key.1 != weekday)
      if ledger.towns.has(place) and leaves_a_day {
        ledger.has_set_days.add(place)
        _ = ledger.market_days.swap_remove((place, weekday))
        if is_held { ledger.market_days.add((place, weekday)) }
      }
    }
    :road(a, b, road) => {
      editing.set_road(edit survey, a.title, b.title, road)
      ledger.edit_road(a, b, it => it = copy road)
    }
    :add_changes(batch) => {
      editing.add_changes(edit survey, batch.map(it => it.as_entered()))
      for changed in batch { ledger.add_change(changed) }
    }
    :remove_change(a, b, date) => {
      editing.remove_change(edit survey, a.title, b.title, date_of(date))
      ledger.remove_change(a, b, date)
    }
    :correct_change(before, after) => {
      editing.correct_change(edit survey, before.as_entered(), after.as_entered())
      if ledger.towns.has(after.a) and ledger.towns.has(after.b) {
        ledger.remove_change(before.a, before.b, before.date)
        ledger.add_change(after)
      }
    }
    :shut_road(a, b, one, other, is_added) => {
      closure = closure_between(one, other)
      set_closure(edit survey, :road(a.title, b.title), closure, is_added)
      ledger.edit_road(a, b, road => {
        road.closures.retain(it => it != closure)
        if is_added { road.closures.add(closure) }
      })
    }
    :shut_market(place, one, other, is_added) => {
      closure = closure_between(one, other)
      set_closure(edit survey, :market(place.title), closure, is_added)
      _ = ledger.shut_markets.swap_remove((place, closure))
      if is_added and ledger.towns.has(place) { ledger.shut_markets.add((place, closure)) }
    }
    // The page has fields only for the measures that it lists.
    :usual_weight(unit, _) | :local_weight(_, unit, _) if not ledger.lists(unit) => {}
    :usual_weight(unit, weight) => {
      editing.set_usual_weight(edit survey, unit.name, weight)
      if weight is some(kilos) {
        ledger.usual[unit] = kilos
      } else {
        _ = ledger.usual.swap_remove(unit)
      }
    }
    :local_weight(place, unit, weight) => {
      editing.set_local_weight(edit survey, place.title, unit.name, weight)
      _ = ledger.local.swap_remove((place, unit))
      if weight is some(kilos) and ledger.towns.has(place) { ledger.local[(place, unit)] = kilos }
    }
  }
}

fn add(batch: [Heard], edit survey: Survey, edit ledger: Ledger) {
  var reports = List<Report>()
  for Heard { place, date, price, unit, is_retyped } in batch {
    is_new = not ledger.towns.has(place)
    if is_new { ledger.towns.push(place) }
    ledger.quotes[(place, date)] = (price, unit)

    // A town is named as it was first written.
    town = if is_retyped and not is_new { place.retyped } else { place.title }
    measure = if is_retyped { unit.retyped } else { unit.name }
    reports.push(Report { date: date_of(date), town, price, measure })
  }

  editing.add_reports(edit survey, reports)
}

// Until the analyst sets them, a town's market days are those on which it has weighed quotes now,
// or any quotes if none is weighed.
fn Ledger.follow_quotes(edit self) {
  for place in @towns {
    if @has_set_days.has(place) or not @quotes.any((key, _) => key.0 == place) { continue }
    @market_days.retain(key => key.0 != place)
    quoted = @quotes.keys().filter(key => key.0 == place)
    weighed = quoted.filter(key => @weight(place, @quotes[key].1) is not none)
    for (_, date) in if weighed.is_empty() { quoted } else { weighed } {
      @market_days.add((place, date))
    }
  }
}

fn expect_town(survey: Survey, town: Town, ledger: Ledger, place: Place) {
  expect town.cess_per_bag == (ledger.cess.get(place) else 0)
  expect town.closures
    == Set.of(ledger.shut_markets.keys().filter(key => key.0 == place).map(key => key.1))
  held = survey.market(town).days
  for weekday in 0..7 {
    expect held.weekdays.has(weekday) == ledger.market_days.has((place, weekday))
  }

  for other in Place.all {
    expect survey.road(place.title, other.title) == (ledger.roads.get((place, other)) else Road {})
  }

  for unit in Unit.all {
    expect survey.weight(town, unit.name) == ledger.weight(place, unit)
  }

  for date in 0..=3 {
    expect town.entries.get(date_of(date))
      == ledger.quotes.get((place, date))
        .map(((price, unit)) => Entry { price, measure: unit.name })
  }
}

test "each edit changes what it names, and nothing else" (first: List<Heard>, steps: List<Edit>) {
  var survey = Survey {}, ledger = Ledger {}
  for step in [Edit.add(first)] + steps {
    make(step, edit survey, edit ledger)
    ledger.follow_quotes()
    expect survey.towns.map(town => town.name) == ledger.towns.map(place => "{place.title}")
    for i, place in ledger.towns { expect_town(survey, survey.towns[i], ledger, place) }

    // A saved survey opens as it was, so it takes the next edit the same way.
    file = SurveyFile { survey, home: "Kisii", farmer: Farmer {} }
    expect survey_file.read(survey_file.write(file)) == file

    // Whatever was set aside is counted in the notice, and its measure is there to be weighed.
    expect survey.count_unweighed()
      == ledger.quotes.count((key, quote) => ledger.weight(key.0, quote.1) is none)
    for unit in Unit.all {
      if ledger.lists(unit) {
        expect survey.measures.count(it => it.name == unit.name) == 1
      }
    }
  }
}
