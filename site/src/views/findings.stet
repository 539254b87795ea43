// The main screen.
import ../state/cursors
import ../state/study
import ./chance_table { ChanceTable }
import ./chart { Chart }
import ./closing { Closing }
import ./farmer_bar { FarmerBar }
import ./headline { Headline }
import ./ticket { Ticket }

pub view Findings() {
  home = study.home else return

  <div class="findings">
    <Headline home={home.name} period={cursors.period}/>
    <FarmerBar/>
    <Chart/>
    <Ticket home={home.name}/>
  </div>
  <div class="details">
    <Closing/>
    <ChanceTable/>
  </div>
}
