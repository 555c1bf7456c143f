// All that's known about one load.
import ./history { History }
import ./load_corrections { Details }
import ./state { State }
import ./survey { Load, Survey }

pub data LoadFile { load: Load, history: History<Details> }

export query open(db: State, number: Int) -> LoadFile {
  LoadFile {
    load: Survey(db).load(db, number),
    history: history.of(db, db.load(number), Details.of),
  }
}
