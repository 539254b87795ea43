// The one trip whose ticket is showing. Pointing at the chart previews a trip, and a click keeps
// it.
import ../rules/calendar { Day }
import ./focus
import ./shown
import ./study

data Pick { town: Text, day: Day }

var kept: Pick? = none
var previewed: Pick? = none
var lane_under_pointer: Text? = none

// Until a trip is picked, the ticket is for the day that the best chance of all opened.
live suggested = study.destinations
  .flat_map(
    to => to.chances.map(it => (it.best_promise, Pick { town: to.name, day: it.period.first }))
  )
  .max_by(((promise, _)) => promise)
  .map(((_, best)) => best)

live wanted = @previewed else @kept else @suggested else Pick { town: "", day: focus.span.last }

pub live day = focus.span.nearest(@wanted.day)

// The place of the trip's town among the destinations.
pub live lane = study.destinations.find_where(to => to.name == @wanted.town) else 0
pub live town = study.destinations.get(@lane)?.name else ""
pub live has_lane = not study.destinations.is_empty()

// There's no trip on a day when the road is shut.
pub live trip = study.destinations.get(@lane)?.route.trip(shown.farmer, @day)

pub fn keep(to: Str, leaves: Day) {
  @kept = Pick { town: to, day: leaves }
  end_preview()
}

pub fn enter_lane(to: Text?) { @lane_under_pointer = to }

pub fn preview(leaves: Day) {
  @previewed = Pick { town: @lane_under_pointer else @kept?.town else @town, day: leaves }
}

pub fn keep_preview() { keep(@town, @day) }

pub fn end_preview() { @previewed = none }

pub fn step(days: Int) {
  keep(@town, @day + days)
  focus.bring_into_view(@day)
}
