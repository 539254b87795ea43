// The chart's lanes: one with every town's prices, and one with the gap to each destination.
import ../drawing/axes { Scale }
import ../drawing/shapes
import ../rules/calendar { Period }
import ../rules/history { Reading }
import ../rules/tally { Tally, Verdict, verdict_of }
import ../rules/trip { Route }
import ../state/cursors
import ../state/focus
import ../state/pick
import ../state/saved
import ../state/study
import ../survey/destinations { Destination }
import ../words
import ./journey { Journey }
import ./plot { Level, Plot }
import ./score { Score }

const town_colors = 8

pub view PriceLane() {
  live quotes = study.markets.map(market => shapes.quotes_near(market, focus.visible))
  live scale = Scale.holding(@quotes.flat_map(near => near.map(quote => quote.value(1))))

  <section class="lane prices" aria-label="Prices" on.pointerenter={pick.enter_lane(none)}>
    <header>
      <p><b>"Maize"</b> " KSh per 90 kg"</p>
      <ul>
        for place, town in saved.survey.towns {
          <li class="town-{place % town_colors}" class.home={town.name == study.home?.name}>
            {town.name}
          </li>
        }
      </ul>
    </header>
    <div class="plot">
      <Plot>
        for place, town in saved.survey.towns {
          near = @quotes.get(place) else continue
          <g class="town-{place % town_colors}" class.home={town.name == study.home?.name}>
            <path class="price-line" d={shapes.price_line(near, focus.visible, @scale)}/>
            if focus.is_close_up {
              <path class="price-dots" d={shapes.price_dots(near, focus.visible, @scale)}/>
            }
          </g>
        }
      </Plot>
      for i, amount in [@scale.high, (@scale.low + @scale.high) / 2, @scale.low] key i {
        <Level scale={@scale} amount={amount} label={amount.with_commas()}/>
      }
    </div>
  </section>
}

pub view GapLane(to: Destination) {
  live readings = to.history.during(focus.visible)

  <section
    class="lane town-{to.place % town_colors}"
    aria-label="Gap to {to.name}"
    on.pointerenter={pick.enter_lane(to.name)}
  >
    <header>
      <p>
        <b class="name">"To {to.name}"</b> <span class="distance">
          " {travel_time(to.route, focus.span)} away · KSh on the load"
        </span>
      </p>
      <p><Score tally={Tally.of(to.history.during(cursors.period))}/></p>
    </header>
    <Gap to={to} readings={@readings}/>
    <div class="ribbon">
      <Plot>
        for verdict in [Verdict.gained, Verdict.lost, Verdict.unjudged] {
          <path class={verdict.name} d={shapes.bands(@readings, it => verdict_of(it) == verdict)}/>
        }
      </Plot>
    </div>
    <div class="market-days">
      if focus.is_close_up {
        <Plot>
          missed = shapes.market_days(to.route.away, focus.visible, false)
          <path class="quoted" d={shapes.market_days(to.route.away, focus.visible, true)}/>
          <path class="missed" d={missed}/>
          <path class="hollow" d={missed}/>
        </Plot>
      }
      if pick.town == to.name { <Journey/> }
    </div>
  </section>
}

// The heading is for the whole chart, so it stays as it is when that's zoomed.
fn travel_time(route: Route, span: Period) -> Text {
  var least = route.travel_days.on(span.first), most = least
  for step in route.travel_days.steps {
    if span.has(step.day) {
      (least, most) = (min(least, step.value), max(most, step.value))
    }
  }

  if least == most { words.counted(least, "day") } else { "{least} to {most} days" }
}

view Gap(to: Destination, readings: [Reading]) {
  live scale = shapes.gap_scale(readings, focus.is_close_up)
  live stretches = to.history.stretches()
  live change_days = to.route.change_days()

  <div class="plot">
    <div class="hatched">
      <Plot><path class="shut" d={shapes.bands(readings, reading => reading.is_shut)}/></Plot>
    </div>
    <Plot>
      <path class="stale" d={shapes.bands(readings, reading => reading.is_stale())}/>
      <path class="stretches" d={shapes.shading(@stretches, focus.visible)}/>
      <path class="gap-area" d={shapes.gap_area(readings, @scale)}/>
      <path class="gap-line" d={shapes.gap_line(readings, @scale)}/>
      if focus.is_close_up {
        for verdict in [Verdict.gained, Verdict.lost] {
          (dots, stems) = shapes.results(readings, verdict, @scale)
          <path class="stems {verdict.name}" d={stems}/>
          <path class="results {verdict.name}" d={dots}/>
        }
      }
      (heads, pins) = shapes.pins(@change_days, focus.visible)
      <path class="change-pins" d={pins}/>
      <path class="change-heads" d={heads}/>
    </Plot>
    for i, amount in [@scale.high, 0, @scale.low] key i {
      // An end that's close to zero goes without, so that the labels don't collide.
      if i != 1 and (@scale.depth(amount) - @scale.depth(0)).abs() < 16.0 { continue }
      <Level scale={@scale} amount={amount} label={words.signed(amount)}/>
    }
  </div>
}
