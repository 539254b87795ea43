// The screen where the analyst enters what the quotes themselves don't say.
import ../state/study
import ./changes { Changes }
import ./closure_table { ClosureTable }
import ./measures { Measures }
import ./roads { Roads }
import ./towns { Towns }

pub view Setup(home: Str) {
  <div class="setup">
    <Roads home={home}/>
    <Measures/>
    <Towns/>
    <Changes home={home}/>
    <ClosureTable home={home}/>
  </div>
}
