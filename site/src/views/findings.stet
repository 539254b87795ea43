// The main screen.
import ../state/study
import ./chart { Chart }
import ./farmer_bar { FarmerBar }
import ./headline { Headline }

pub view Findings() {
  home = study.home else return
  span = study.span else return

  <div class="findings">
    <Headline home={home.name} period={span}/>
    <FarmerBar/>
    <Chart/>
  </div>
}
