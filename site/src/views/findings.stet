// The main screen.
import ../state/cursors
import ../state/study
import ./chance_table { ChanceTable }
import ./chart { Chart }
import ./closing { Closing }
import ./farmer_bar { FarmerBar }
import ./guide { Guide }
import ./headline { Headline }
import ./notices { Notices }
import ./ticket { Ticket }

pub view Findings(home: Str) {
  <Notices home={home}/>
  <div class="findings">
    <Headline home={home} period={cursors.period}/>
    <FarmerBar/>
    <Chart/>
    <div class="beside"><Ticket home={home}/><Guide/></div>
  </div>
  <div class="details">
    <Closing/>
    <ChanceTable/>
  </div>
}
