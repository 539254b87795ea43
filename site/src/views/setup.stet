// The screen where the analyst enters what the quotes themselves don't say.
import ../state/study
import ./roads { Roads }

pub view Setup() {
  home = study.home else return

  <div class="setup">
    <Roads home={home.name}/>
  </div>
}
