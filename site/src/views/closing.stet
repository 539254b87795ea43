// How quickly the chances closed, and what each day of hesitation cost.
import ../rules/chances { Chance, Wait, half_life, longest_wait }
import ../state/cursors
import ../state/study
import ../words

pub view Closing() {
  var only: Text? = none

  // A town that's no longer a destination gives way to all of them.
  live town = if study.destinations.any(to => to.name == @only) { @only } else { none }
  live counted = study.destinations
    .filter(to => @town is none or to.name == @town)
    .flat_map(to => to.chances_opening(cursors.period))

  <section class="panel closing">
    <header>
      <h2>"How quickly the chance closed"</h2>
      <select aria-label="Chances in" value={@town} on.change={@only = value}>
        <option value="">"All towns"</option>
        for to in study.destinations { <option value={to.name}>{to.name}</option> }
      </select>
    </header>
    <p class="note">
      {summary(@counted)}
      // Their gaps may well have lasted, so these don't count as gone. An ending only tells of the
      // next day, which needn't have been the cause.
      unseen = @counted.count(chance => chance.ending.is_unseen())
      if unseen > 0 {
        verb = if unseen == 1 { "was" } else { "were" }
        " {words.counted(unseen, "chance")} {verb} lost to view through stale news or a shut road."
      }
    </p>
    if not @counted.is_empty() {
      <Waits waits={List.filled_by(longest_wait + 1, days => Wait.of(@counted, days))}/>
    }
  </section>
}

fn summary(counted: [Chance]) -> Text {
  if counted.is_empty() { return "No chance opened between the cursors." }
  opened = "{words.counted(counted.size, "chance")} opened between the cursors."
  days = half_life(counted) else return "{opened} Fewer than half were seen to close."
  "{opened} At least half were gone within {words.counted(days, "day")}."
}

view Waits(waits: [Wait]) {
  var delay = 3

  <div class="waits" aria-hidden="true">
    for share in [0, 50, 100] {
      <div class="gridline" style.bottom="{share}%"><span>"{share}%"</span></div>
    }
    for wait in waits {
      <div class="wait" class.chosen={wait.days == @delay} on.pointerenter={@delay = wait.days}>
        if wait.percent_open is some(share) { <i class="still-open" style.height="{share}%"></i> }
        if wait.percent_gained is some(share) {
          <i class="still-gained" style.bottom="{share}%"></i>
        }
        if wait.days % 7 == 0 { <span>{wait.days}</span> }
      </div>
    }
  </div>
  <label>
    <input type="range" min="0" max={longest_wait} value={edit @delay}/>
    "Days waited before leaving"
  </label>
  if waits.get(@delay) is some(wait) {
    <div class="readout">
      <p>
        "Leaving "
        <b>
          if @delay == 0 { "at once" } else { "{words.counted(@delay, "day")} late" }
        </b>
      </p>
      <p><i class="still-open"></i><b>{words.percent(wait.percent_open)}</b>" were still open"</p>
      <p>
        <i class="still-gained"></i>
        <b>{words.percent(wait.percent_gained)}</b>
        " gained, open or not"
      </p>
    </div>
  }
}
