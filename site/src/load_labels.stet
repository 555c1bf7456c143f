// The small things that any table or screen says about a load.
import ../../share/load { Cause, Load }
import ../../share/status { Status }
import ./words

pub view StatusBadge(status: Status) { <span class="badge {status.tone}">{status.label}</span> }

pub view Place(load: Load) {
  if load.away_on is some(delivery) {
    <a href="/deliveries/{delivery}">{words.place(load)}</a>
  } else {
    {words.place(load)}
  }
}

pub view FaultLinks(causes: List<Cause>) {
  for i, cause in causes {
    if i > 0 { ", " }
    <a href="/faults/{cause.fault}">"Fault {cause.fault}"</a>
  }
}
