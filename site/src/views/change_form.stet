// The dialog that adds a change to a road, or corrects one.
import widgets/dialog
import widgets/toasts

import ../state/saved
import ../state/study
import ../survey/editing { RoadChange }
import ../survey/written { WrittenChange, read_change }
import ../words
import ./town_select { TownSelect }

pub view ChangeForm(home: Str, mistaken: RoadChange?, on.close) {
  var draft = mistaken.map(as_written)
    else WrittenChange { from: home, to: study.other_towns.first() else "" }
  var problem = ""

  fn submit() {
    towns = Map.of(saved.survey.towns, town => (town.name, town.name))
    entered = read_change(@draft, towns) catch mistake {
      @problem = mistake.message()
      return
    }

    save(mistaken, entered)
    on.close()
  }

  title = if mistaken is none { "New change" } else { "Correct a change" }

  <dialog.Dialog aria-label={title} on.close={on.close()}>
    <form class="paired" on.submit={submit()}>
      <h2>{title}</h2>
      <TownSelect label="Between" town={edit @draft.from}/>
      <TownSelect label="And" town={edit @draft.to}/>
      <label>"From" <input type="date" value={edit @draft.date}/></label>
      <FigureField label="Days" text={edit @draft.days}/>
      <FigureField label="Hauling per 90 kg, KSh" text={edit @draft.hauling}/>
      <FigureField label="Fare, KSh" text={edit @draft.fare}/>
      <p class="note">"A road has one change for a date, so this replaces any that’s there."</p>
      if @problem != "" { <p class="lost" role="alert">{@problem}</p> }
      <footer>
        <button class="primary">"Save change"</button>
        <button type="button" class="ghost" on.click={on.close()}>"Cancel"</button>
      </footer>
    </form>
  </dialog.Dialog>
}

view FigureField(label: Str, edit text: Text) {
  <label>{label} <input inputmode="numeric" placeholder="As before" value={edit @text}/></label>
}

fn as_written(entered: RoadChange) -> WrittenChange {
  WrittenChange {
    date: "{entered.date}",
    from: entered.ends.0,
    to: entered.ends.1,
    days: entered.change.travel_days.map(it => "{it}") else "",
    hauling: entered.change.haul_per_bag.map(it => "{it}") else "",
    fare: entered.change.fare.map(it => "{it}") else "",
  }
}

fn save(mistaken: RoadChange?, entered: RoadChange) {
  is_in_place =
    mistaken is some(before) and (before.ends, before.date) == (entered.ends, entered.date)
  is_replacing = not is_in_place and saved.survey.has_change(entered.ends, entered.date)
  saved.edit_survey(it => if mistaken is some(before) {
    editing.correct_change(edit it, before, entered)
  } else {
    editing.add_changes(edit it, [entered])
  })

  // The list shows the new change, but not that another has gone.
  if is_replacing {
    day = words.with_year(entered.date.day_number())
    toasts.show("Replaced the change to {words.road(entered.ends)} on {day}.")
  }
}
