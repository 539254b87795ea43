// What the chart is leaving out, and where to put that right.
import ../state/saved
import ../state/screen
import ../state/study
import ../words

pub view Notices(home: Str) {
  live unweighed = saved.survey.count_unweighed()
  live roadless =
    study.other_towns.filter(name => not study.destinations.any(to => to.name == name))

  if saved.is_unreadable {
    <p class="alert danger">
      <span>"The saved survey couldn’t be read, so this is the sample."</span>
    </p>
  }
  if @unweighed > 0 {
    <p class="alert warning">
      <span>
        "{words.counted(@unweighed, "quote")} can’t be converted, for want of a measure’s weight."
      </span>
      <button class="link" on.click={screen.open(:setup)}>"Enter the weights"</button>
    </p>
  }
  if not @roadless.is_empty() {
    <p class="alert warning">
      <span>"There’s no complete road from {home} to {@roadless.join(", ")}."</span>
      <button class="link" on.click={screen.open(:setup)}>"Enter the roads"</button>
    </p>
  }
  if study.other_towns.is_empty() {
    <p class="alert warning">
      <span>"There’s no other town to compare with {home}."</span>
      <button class="link" on.click={screen.open(:quotes)}>"Add quotes"</button>
    </p>
  }
  if saved.farmer.news_delay > saved.farmer.shelf_life {
    <p class="alert warning">
      <span>"News this slow is always stale by the time it arrives."</span>
    </p>
  }
}

pub view NoQuotes() {
  <div class="panel empty">
    <h2>"Begin with some quotes"</h2>
    <p>"The towns and the measures come from them."</p>
    <button class="primary" on.click={screen.open(:quotes)}>"Add quotes"</button>
  </div>
}

pub view SampleBadge() {
  if saved.survey.has_invented_quotes {
    <span class="badge warning">"Invented sample prices"</span>
  }
}
