// The chart, whose lanes all share one run of days.
import ../drawing/axes
import ../state/cursors
import ../state/focus
import ../state/study
import ./journey { Departure }
import ./lanes { GapLane, PriceLane }
import ./ruler { Ruler, Veils }
import ./surface { Surface }
import ./zoom { Overview, ZoomButtons }

pub view Chart() {
  <section id="chart" class="panel" aria-label="Chart">
    <div class="toolbar">
      <ZoomButtons/>
      <button
        class="small end"
        disabled={cursors.period == focus.visible}
        on.click={cursors.enclose(focus.visible)}
      >
        "Cursors to this view"
      </button>
    </div>
    <div class="frame">
      <Ruler/>
      <Surface>
        <Dates/>
        <PriceLane/>
        for destination in study.destinations { <GapLane to={destination}/> }
        <Dates/>
        <Veils/>
        <Departure/>
      </Surface>
      <Overview/>
    </div>
    <Legend/>
  </section>
}

// Each date is in a box as wide as its room, and the style sheet leaves it out if that's too
// narrow.
view Dates() {
  live ticks = axes.ticks(focus.visible)

  <div class="dates" class.brief={@ticks.all(tick => tick.label.size <= 4)}>
    for tick in @ticks {
      left = focus.viewport.edge(tick.day)
      right = min(focus.viewport.edge(tick.day + tick.room), 1.0)
      if left < 0.0 { continue }
      <div style.left="{100.0 * left}%" style.width="{100.0 * (right - left)}%">
        <span>{tick.label}</span>
      </div>
    }
  </div>
}

view Legend() {
  <ul class="legend" aria-label="Key">
    <li><i class="key-gap"></i>"Gain that the news promised, after costs"</li>
    <li><i class="key-open"></i>"Worth going"</li>
    <li><i class="key-stale"></i>"Stale news"</li>
    <li><i class="key-shut"></i>"Road shut"</li>
    <li><i class="key-change"></i>"Road’s days or costs changed"</li>
    <li><i class="key-gained"></i>"Gained on arrival"</li>
    <li><i class="key-lost"></i>"Didn’t"</li>
    <li><i class="key-unjudged"></i>"No quote to judge by"</li>
    if focus.is_close_up {
      <li><i class="key-gained round"></i><i class="key-lost round"></i>"What each trip made"</li>
      <li>
        <i class="key-quoted round"></i>
        <i class="key-missed round"></i>
        "Market day, with a quote or without"
      </li>
    }
  </ul>
}
