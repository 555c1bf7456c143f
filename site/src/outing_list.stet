// A load's deliveries and returns.
import ../../share/load { Load }
import ../../src/access { Duty }
import ../../src/deliveries { Outing, SignedReturn }
import ./history_list { Signed }
import ./returning { ReturnButton, ReturnDialog, return_desk }

// The oldest comes first.
pub view OutingList(load: Load, outings: List<Outing>, duties: List<Duty>) {
  live desk = return_desk(duties)

  <h2>"Deliveries"</h2>
  <ol class="history outings">
    for outing in outings {
      <li>
        <Signed verb="Sent" signature={outing.signed}/>
        <span>
          <a href="/deliveries/{outing.delivery}">"Delivery {outing.delivery}"</a>
          " to {outing.customer}"
        </span>
      </li>
      if outing.return_made is some(made) { <li><Returned made={made}/></li> }
    }
  </ol>
  if @desk.may_return and load.away_on is some(delivery) {
    <div><ReturnButton desk={@desk} load={load.number} delivery={delivery}/></div>
  }
  <ReturnDialog desk={@desk}/>
}

pub view Returned(made: SignedReturn) {
  <Signed verb="Returned" signature={made.signed}/>" "<q>{made.reason}</q>
}
