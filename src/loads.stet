// Recording what goes into the tunnel.
import server/backend { Tx }
import ../share/linen { Linen }
import ./access
import ./records { Record }
import ./state { Entry, State }

pub data Load { key number: Int, at: Moment, linen: Linen }

export query list(db: State) -> List<Load> {
  db.loads.all().reversed().map(row => {
    entry = row.value().facts
    Load { number: row.key(), at: entry.at, linen: entry.linen }
  })
}

// Returns the load's number. Changes are saved one at a time, so no two loads get the same one.
export mutation record(edit db: State, edit tx: Tx, load: Linen) -> Int {
  recorded = access.permit(tx, :log_loads)
  number = db.loads.size() + 1
  db.loads.insert(number, Record { facts: Entry { at: tx.now, linen: load }, recorded })
  number
}
