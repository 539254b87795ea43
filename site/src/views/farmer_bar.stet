// Who is asking: the home market, the load, and how news reaches the farmer.
import ../state/saved
import ../state/shown
import ../state/study

pub view FarmerBar() {
  <div class="farmer" role="group" aria-label="The farmer">
    <label>
      "Home market"
      <HomeSelect/>
    </label>
    <label>
      "Load, in 90 kg bags"
      <input
        type="number"
        min="1"
        max="1000"
        value={saved.farmer.bags}
        on.change={shown.change_farmer(it => it.bags = value)}
      />
    </label>
    <label>
      "Days for news to arrive"
      <input
        type="number"
        min="0"
        max="90"
        value={saved.farmer.news_delay}
        on.change={shown.change_farmer(it => it.news_delay = value)}
      />
    </label>
    <label>
      "Days a quote stays fresh"
      <input
        type="number"
        min="0"
        max="90"
        value={saved.farmer.shelf_life}
        on.change={shown.change_farmer(it => it.shelf_life = value)}
      />
    </label>
  </div>
}

pub view HomeSelect(...select) {
  <select value={study.home?.name else ""} on.change={saved.set_home(value)} ...>
    for town in saved.survey.towns { <option value={town.name}>{town.name}</option> }
  </select>
}
