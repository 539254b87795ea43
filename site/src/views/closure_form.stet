// The dialog that shuts a road or a market for some days.
import widgets/dialog

import ../state/saved
import ../state/study
import ../survey/editing { Site }
import ../survey/survey { Closure }
import ../survey/written { Mistake, read_date }
import ./town_select { TownSelect }

pub type Kind = road | market

pub view ClosureForm(kind: Kind, home: Str, on.close) {
  var near: Text = home
  var far: Text = study.other_towns.first() else home
  var first_day = ""
  var last_day = ""
  var problem = ""

  fn submit() {
    towns: List<Text> = if kind == :road { [@near, @far] } else { [@far] }
    if towns.any(name => saved.survey.find_town(name) is none) {
      return refuse("That town has been removed.")
    }

    if kind == :road and @near == @far { return refuse(Mistake.same_town.message()) }
    (some(first), some(last)) = (read_date(@first_day), read_date(@last_day))
      else return refuse("Enter a first and a last day, from 1970 to 2099.")
    if last < first { return refuse("A closure can’t end before it begins.") }

    site: Site = if kind == :road { :road(@near, @far) } else { :market(@far) }
    closure = Closure { first, last }
    saved.edit_survey(it => editing.add_closure(edit it, site, closure))
    on.close()
  }

  fn refuse(reason: Str) { @problem = reason }

  title = "New {kind.name} closure"

  <dialog.Dialog aria-label={title} on.close={on.close()}>
    <form class="paired" on.submit={submit()}>
      <h2>{title}</h2>
      if kind == :road {
        <TownSelect label="Between" town={edit @near}/>
        <TownSelect label="And" town={edit @far}/>
      } else {
        <div><TownSelect label="Market" town={edit @far}/></div>
      }
      <label>"First day shut" <input type="date" value={edit @first_day}/></label>
      <label>"Last day shut" <input type="date" value={edit @last_day}/></label>
      if @problem != "" { <p class="lost" role="alert">{@problem}</p> }
      <footer>
        <button class="primary">"Save closure"</button>
        <button type="button" class="ghost" on.click={on.close()}>"Cancel"</button>
      </footer>
    </form>
  </dialog.Dialog>
}
