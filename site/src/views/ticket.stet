// The story of one trip, and its books as promised and as they turned out.
import icons { Icon }

import ../rules/calendar { Day }
import ../rules/market { News }
import ../rules/money { Account }
import ../rules/trip { Trip }
import ../state/focus
import ../state/pick
import ../state/shown
import ../state/study
import ../words

pub view Ticket(home: Str) {
  if not pick.has_lane { return }

  <aside class="panel ticket" aria-label="One trip">
    <p class="eyebrow">"One trip, with {words.counted(shown.farmer.bags, "bag")}"</p>
    <div class="picker">
      <select aria-label="Destination" value={pick.town} on.change={pick.keep(value, pick.day)}>
        for to in study.destinations { <option value={to.name}>"To {to.name}"</option> }
      </select>
      <button
        class="small icon ghost"
        aria-label="Leave a day earlier"
        disabled={pick.day == focus.span.first}
        on.click={pick.step(-1)}
      >
        <Icon name={icons.chevron_left}/>
      </button>
      <h2>{words.with_year(pick.day)}</h2>
      <button
        class="small icon ghost"
        aria-label="Leave a day later"
        disabled={pick.day == focus.span.last}
        on.click={pick.step(1)}
      >
        <Icon name={icons.chevron_right}/>
      </button>
    </div>
    if pick.trip is some(trip) {
      <p class="outcome" class.open={trip.is_opportunity()}>
        <b>{advice(trip)}</b>
        <span class={tone(trip.actual)}>{outcome(trip)}</span>
      </p>
      <Story trip={trip} home={home} away={pick.town}/>
    } else {
      <p class="outcome">
        <b>"The road was shut."</b>
        <span class="muted">"Nobody could leave for {pick.town}."</span>
      </p>
    }
    <Books promised={pick.trip?.promised} actual={pick.trip?.actual}/>
  </aside>
}

fn advice(trip: Trip) -> Text {
  if trip.promised is none { return "There was no fresh news to act on." }
  if trip.is_opportunity() { "The news said go." } else { "The news said stay." }
}

fn outcome(trip: Trip) -> Text {
  gain = trip.actual?.gain else return "The trip can’t be judged."
  result = if gain == 0 {
    "only covered its costs"
  } else {
    "{if gain > 0 { "gained" } else { "lost" }} KSh {gain.abs().with_commas()}"
  }

  if trip.is_opportunity() { "The trip {result}." } else { "A trip would have {result}." }
}

fn tone(account: Account?) -> Literal {
  // Breaking even isn't a gain.
  claim (result == "gained") == (account is some(books) and books.proceeds > books.costs)
  claim (result == "lost") == (account is some(books) and books.proceeds <= books.costs)

  gain = account?.gain else return "muted"
  if gain > 0 { "gained" } else { "lost" }
}

view Story(trip: Trip, home: Str, away: Str) {
  <ol class="story">
    <li>
      <b>"{words.with_weekday(trip.leaves)}: leaves {home}"</b>
      <Heard town={home} news={trip.home_news} today={trip.leaves}/>
      <Heard town={away} news={trip.away_news} today={trip.leaves}/>
    </li>
    <li>
      <b>"{day_on(trip, trip.arrives)}: reaches {away}"</b>
      if trip.days_held_up > 0 {
        <p>"Held up for {words.counted(trip.days_held_up, "day")}, while the road was shut."</p>
      }
      if trip.missed_market is some(day) {
        <p>"Missed the market of {day_on(trip, day)}, which was shut."</p>
      }
    </li>
    <li>
      <b>"{day_on(trip, trip.sells)}: sells at the next market"</b>
      <p>{trip.sale.map(words.as_quoted) else "There’s no usable quote for that day."}</p>
      <p>{time_away(trip)}</p>
    </li>
  </ol>
}

fn time_away(trip: Trip) -> Text {
  spent = "Away for {words.counted(trip.nights, "night")}"
  if trip.nights == trip.expected_nights { return "{spent}." }
  "{spent}, instead of the {trip.expected_nights.with_commas()} expected on leaving."
}

// A closure can put a day off for years, and then its month isn't enough to place it.
fn day_on(trip: Trip, day: Day) -> Text {
  named = words.with_weekday(day)
  if day - trip.leaves > 300 { "{named} {words.date_of(day).year}" } else { named }
}

view Heard(town: Str, news: News, today: Int) {
  <p>
    if news.quote() is some(quote) {
      age = if quote.day == today {
        "today’s"
      } else {
        "{words.counted(today - quote.day, "day")} old"
      }
      "{town}: {words.as_quoted(quote)}, {age}"
      if news is :stale(_) { <strong class="lost">" and stale"</strong> }
    } else {
      "{town}: no quote heard yet"
    }
  </p>
}

table Line    | label: Str {
  proceeds    | "Proceeds"
  home_value  | "Home sale given up"
  haul        | "Hauling"
  cess        | "Market cess"
  fare        | "Fare"
  nights_away | "Nights away"
  costs       | "Costs"
  gain        | "Gain"
}

fn amount_on(line: Line, account: Account) -> Text {
  match line {
    :proceeds => account.proceeds.with_commas()
    :home_value => account.home_value.with_commas()
    :haul => account.haul.with_commas()
    :cess => account.cess.with_commas()
    :fare => account.fare.with_commas()
    :nights_away => account.nights_away.with_commas()
    :costs => account.costs.with_commas()
    :gain => words.signed(account.gain)
  }
}

view Books(promised: Account?, actual: Account?) {
  <table class="books" aria-label="The trip’s books">
    <thead>
      <tr>
        <th scope="col">"KSh"</th><th scope="col">"Promised"</th><th scope="col">"On arrival"</th>
      </tr>
    </thead>
    <tbody>
      for line in Line.all {
        <tr class="line-{line.name}">
          <th scope="row">{line.label}</th>
          for i, account in [promised, actual] key i {
            <td class={if line == :gain { tone(account) } else { "" }}>
              {account.map(it => amount_on(line, it)) else "—"}
            </td>
          }
        </tr>
      }
    </tbody>
  </table>
}
