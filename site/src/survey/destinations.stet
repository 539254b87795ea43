// The towns that can be reached from home, and their trips and chances between two days.
import ../rules/calendar { Period }
import ../rules/chances { Chance, chances_in }
import ../rules/history { History, Reading }
import ../rules/tally { Tally, judged_in, verdict_of }
import ../rules/trip { Farmer, Route }
import ./survey { Survey, Town }

// A town that can be reached from home. Its `place` in the survey picks its color.
pub data Destination {
  key name: Text,
  place: Size,
  route: Route,
  history: History,
  chances: List<Chance>,
}

pub fn Destination.chances_opening(self, period: Period) -> List<Chance> {
  // A chance belongs to the day that it opened, however long it ran on.
  claim result == @chances.filter(chance => period.first <= chance.period.first <= period.last)

  @chances.filter(chance => period.has(chance.period.first))
}

pub fn destinations_from(
  home: Town,
  survey: Survey,
  farmer: Farmer,
  days: Period,
) -> List<Destination> {
  // Every other town with a complete road is there, and none is there twice.
  claim every place, town in survey.towns {
    town.name == home.name
      or survey.route(home, town) is none
      or any to in result { to.place == place }
  }

  claim every i in 1..result.size { result[i - 1].place < result[i].place }

  // Each has the trips from home to its own town, and not the other way.
  claim every to in result {
    to.place < survey.towns.size
      and to.name == survey.towns[to.place].name
      and to.name != home.name
      and survey.route(home, survey.towns[to.place]) == to.route
      and to.history == History.of(to.route, farmer, days)
      and to.chances == chances_in(to.history)
  }

  var found = List<Destination>()
  for place, town in survey.towns {
    if town.name == home.name { continue }
    route = survey.route(home, town) else continue
    history = History.of(route, farmer, days)
    found.push(Destination { name: town.name, place, route, chances: chances_in(history), history })
  }

  found
}

pub fn tally_during(destinations: [Destination], period: Period) -> Tally {
  // One trip is counted for each town on each day of the period that the news said to go there.
  spec days = destinations.flat_map(to => every_day_of(period, to.history))
  claim result.gained == days.count(day => verdict_of(day) == :gained)
  claim result.lost == days.count(day => verdict_of(day) == :lost)
  claim result.unjudged == days.count(day => verdict_of(day) == :unjudged)
  claim result.promised == judged_in(days).sum(day => day.promised else 0)
  claim result.made == judged_in(days).sum(day => day.actual else 0)

  readings = destinations.flat_map(destination => destination.history.during(period))
  prove readings == days
  Tally.of(readings)
}

spec fn every_day_of(period: Period, history: History) -> [Reading] {
  range_list(period.first, period.last + 1)
    .map(day => history.readings.get(day - history.first) else Reading {})
}
