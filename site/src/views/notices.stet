// What the chart is leaving out, and where to put that right.
import widgets/dialog

import ../state/backup
import ../state/saved
import ../state/screen
import ../state/shown
import ../state/study
import ../state/unread
import ../words
import ./files { save_survey }

pub view Notices(home: Str) {
  live unweighed = saved.survey.count_unweighed()
  live roadless = study.other_towns.filter(name => not saved.survey.road(home, name).is_complete())

  if @unweighed > 0 {
    <p class="alert warning">
      <span>
        "{words.counted(@unweighed, "quote")} can’t be converted, for want of a measure’s weight."
      </span>
      <button class="link" on.click={screen.open(:setup)}>"Enter the weights"</button>
    </p>
  }
  if not @roadless.is_empty() {
    <p class="alert warning">
      <span>"There’s no complete road from {home} to {@roadless.join(", ")}."</span>
      <button class="link" on.click={screen.open(:setup)}>"Enter the roads"</button>
    </p>
  }
  if study.other_towns.is_empty() {
    <p class="alert warning">
      <span>"There’s no other town to compare with {home}."</span>
      <button class="link" on.click={screen.open(:quotes)}>"Add quotes"</button>
    </p>
  }
  if shown.farmer.news_delay > shown.farmer.shelf_life {
    <p class="alert warning">
      <span>"News this slow is always stale by the time it arrives."</span>
    </p>
  }
}

// This stays at the foot of the window, so that it's seen from any field, and moves nothing from
// under a click as it appears.
pub view Unstored() {
  if backup.is_needed {
    <p class="alert danger unstored" role="alert">
      <span>
        "This survey isn’t stored in this browser, so a reload would lose its changes. "
        "“Save survey”, on the Quotes screen, keeps them in a file."
      </span>
      <button class="link" on.click={save_survey()}>"Save it now"</button>
    </p>
  }
}

// This is on every screen, since the survey that took its place may have no chart.
pub view UnreadSurveys() {
  if not unread.texts.is_empty() {
    <p class="alert" class.danger={saved.is_unreadable}>
      <span>
        if saved.is_unreadable and saved.has_read_survey {
          "The saved survey can no longer be read, so this one will be lost unless it’s saved again."
        } else if saved.is_unreadable {
          "The saved survey couldn’t be read, so this is the sample."
        } else {
          "An earlier survey couldn’t be read, and its text has been kept."
        }
      </span>
      for i, text in unread.texts key i {
        name = if i == 0 { "unread-survey.txt" } else { "unread-survey-{i + 1}.txt" }
        <button class="link" on.click={Files.download(Files.from_bytes(name, "text/plain", text))}>
          if unread.texts.size == 1 { "Save its text" } else { "Save text {i + 1}" }
        </button>
        <button class="link" on.click={offer_to_discard(text)}>
          if unread.texts.size == 1 { "Discard its text" } else { "Discard text {i + 1}" }
        </button>
      }
    </p>
  }
}

action offer_to_discard(text: Text) {
  skip if running

  question = "Discard the unreadable survey’s text?"
  detail = "Undo won’t bring it back. The survey on the screen stays as it is."
  if await dialog.confirm(question, detail, accept: "Go ahead", is_destructive: true) {
    unread.discard(text)
  }
}

pub view NoQuotes() {
  <div class="panel empty">
    <h2>"Begin with some quotes"</h2>
    <p>"The towns and the measures come from them."</p>
    <button class="primary" on.click={screen.open(:quotes)}>"Add quotes"</button>
  </div>
}

pub view NoWeights(home: Str) {
  <Notices home={home}/>
  <div class="panel empty">
    <h2>"No quote has a weight yet"</h2>
    <p>"The chart has just the quotes that can be turned into kilograms."</p>
  </div>
}

pub view SampleBadge() {
  if saved.survey.has_invented_quotes {
    <span class="badge warning">"Invented sample prices"</span>
  }
}
