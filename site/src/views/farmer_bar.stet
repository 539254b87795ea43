// Who is asking: the home market, the load, the cost of a night, and how news reaches the farmer.
import widgets/toasts

import ../rules/money { Charge }
import ../state/choices
import ../state/saved
import ../state/shown
import ../state/study
import ../survey/written { read_whole_number }

pub view FarmerBar() {
  <div class="farmer" role="group" aria-label="The farmer">
    <label class="home">
      "Home market"
      <HomeSelect/>
    </label>
    <label>
      "Load, in 90 kg bags"
      <input
        type="number"
        min="1"
        max="1000"
        value={choices.farmer.bags}
        on.change={shown.edit_farmer(it => it.bags = value)}
      />
    </label>
    <label>
      "Cost of a night away, KSh"
      <input
        inputmode="numeric"
        value="{choices.farmer.night_cost}"
        on.change={enter_night_cost(value)}
      />
    </label>
    <label>
      "Days for news to arrive"
      <input
        type="number"
        min="0"
        max="90"
        value={choices.farmer.news_delay}
        on.change={shown.edit_farmer(it => it.news_delay = value)}
      />
    </label>
    <label>
      "Days a quote stays fresh"
      <input
        type="number"
        min="0"
        max="90"
        value={choices.farmer.shelf_life}
        on.change={shown.edit_farmer(it => it.shelf_life = value)}
      />
    </label>
  </div>
}

// The field holds text, since one that holds a number gives no reason when it refuses an entry.
fn enter_night_cost(text: Str) {
  if read_whole_number(text) is some(number) and Charge.of(number) is some(cost) {
    shown.edit_farmer(it => it.night_cost = cost)
  } else {
    toasts.show("A night away has to cost from 0 to 1,000,000 whole shillings.", kind: :error)
  }
}

pub view HomeSelect(...select) {
  <select value={study.home?.name else ""} on.change={choices.set_home(value)} ...>
    for town in saved.survey.towns { <option value={town.name}>{town.name}</option> }
  </select>
}
