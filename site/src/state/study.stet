// Everything that's worked out from the survey, for the farmer and the home market that are chosen.
import ../rules/calendar { Period }
import ../rules/chances { Chance, chances_in }
import ../rules/history { History }
import ../rules/tally { Tally }
import ../rules/trip { Farmer, Route }
import ../survey/survey { Survey, Town }
import ./saved

// A town that can be reached from home. Its `place` in the survey picks its color.
pub data Destination {
  key name: Text,
  place: Size,
  route: Route,
  history: History,
  chances: List<Chance>,
}

pub fn Destination.chances_opening(self, period: Period) -> List<Chance> {
  @chances.filter(chance => period.has(chance.period.first))
}

pub live span = saved.survey.span()
pub live markets = saved.survey.towns.map(town => saved.survey.market(town))

// The first town stands in until one is chosen, or if the chosen one has been removed.
pub live home = saved.survey.towns.get(saved.survey.find_town(saved.home_name) else 0)

pub live other_towns = saved.survey.towns.map(town => town.name).filter(name => name != @home?.name)

pub live destinations: List<Destination> = if @home is some(home) and @span is some(span) {
  destinations_from(home, saved.survey, saved.farmer, span)
} else {
  []
}

fn destinations_from(
  start: Town,
  survey: Survey,
  farmer: Farmer,
  days: Period,
) -> List<Destination> {
  var found = List<Destination>()
  for place, town in survey.towns {
    if town.name == start.name { continue }
    route = survey.route(start, town) else continue
    history = History.of(route, farmer, days)
    found.push(Destination { name: town.name, place, route, chances: chances_in(history), history })
  }

  found
}

pub fn tally_during(period: Period) -> Tally {
  Tally.of(@destinations.flat_map(destination => destination.history.during(period)))
}
