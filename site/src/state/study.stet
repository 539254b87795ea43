// Everything that's worked out from the survey, for the farmer and the home market that are chosen.
import ../survey/destinations { Destination, destinations_from }
import ./choices
import ./saved
import ./shown

pub live span = saved.survey.span()
pub live markets = saved.survey.towns.map(town => saved.survey.market(town))

// The first town stands in until one is chosen, or if the chosen one has been removed.
pub live home = saved.survey.towns.get(saved.survey.town_meant_by(choices.home_name) else 0)

pub live other_towns = saved.survey.towns.map(town => town.name).filter(name => name != @home?.name)

pub live destinations: List<Destination> = if @home is some(home) and @span is some(span) {
  destinations_from(home, saved.survey, shown.farmer, span)
} else {
  []
}
