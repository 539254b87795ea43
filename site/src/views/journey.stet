// The ticket's trip, as it's marked on the chart.
import ../state/focus
import ../state/pick
import ../words

// A line down every lane, on the day of departure.
pub view Departure() {
  place = focus.viewport.middle(pick.day)

  if pick.has_lane and 0.0 <= place <= 1.0 {
    <div class="departure" style.left="{100.0 * place}%">
      <span style.translate="{-100.0 * place}%">{words.with_weekday(pick.day)}</span>
    </div>
  }
}

// A line along the destination's market days, from departure to the sale.
pub view Journey() {
  from = focus.viewport.middle(pick.day)

  <div class="track">
    if pick.trip is some(trip) {
      to = focus.viewport.middle(trip.sells)
      <div class="journey" style.left="{100.0 * from}%" style.width="{100.0 * (to - from)}%"></div>
    }
    if focus.visible.has(pick.day) {
      <span class="gist" style.left="{100.0 * from}%" style.translate="{-100.0 * from}%">
        if pick.trip is some(trip) {
          "Promised {words.signed_or_dash(trip.promised?.gain)}, "
          "on arrival {words.signed_or_dash(trip.actual?.gain)}"
        } else {
          "The road was shut"
        }
      </span>
    }
  </div>
}
