// The answer to the page's question, for the trips that left in one period.
import ../rules/calendar { Period }
import ../state/study
import ../survey/destinations { tally_during }
import ../words

pub view Headline(home: Str, period: Period) {
  live tally = tally_during(study.destinations, period)

  <div class="headline">
    <p class="eyebrow">"Maize from {home} to dearer markets, {words.period(period)}"</p>
    <h2>
      if @tally.percent_gained() is some(share) {
        "Acting on the news still gained " <strong>"{share}%"</strong> " of the time."
      } else if @tally.trips() > 0 {
        "The news said go, but no trip can be judged."
      } else if study.destinations.is_empty() {
        "There’s nowhere to go yet."
      } else {
        "The news never said go."
      }
    </h2>
    <dl>
      <div><dt>"Gained"</dt><dd class="gained">{@tally.gained.with_commas()}</dd></div>
      <div><dt>"Didn’t gain"</dt><dd class="lost">{@tally.lost.with_commas()}</dd></div>
      <div><dt>"Unjudged"</dt><dd>{@tally.unjudged.with_commas()}</dd></div>
      <div><dt>"Mean promise, KSh"</dt><dd>{words.signed_or_dash(@tally.mean_promised())}</dd></div>
      <div><dt>"Mean result, KSh"</dt><dd>{words.signed_or_dash(@tally.mean_made())}</dd></div>
    </dl>
  </div>
}
