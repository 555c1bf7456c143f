// Recording faults.
import server/backend { Tx }
import ../share/fault { Fault }
import ./access
import ./records
import ./state { State }

// Returns the fault's number. Its holds follow from the log, so there's nothing more to save.
export mutation record(edit db: State, edit tx: Tx, report: Fault) -> Int {
  stamp = access.permit(tx, :log_faults)
  check_times(report, tx.now)
  db.add_fault(report, stamp)
}

fn check_times(report: Fault, now: Moment) {
  records.check_past(report.during.start, now, field: "during.start")
  if report.during.end is some(end) { records.check_past(end, now, field: "during.end") }
}
