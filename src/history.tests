// With only three values, a correction often puts back an earlier one, or changes nothing.
import ./state { NewStart, Shift }

type Value = Int where 0 <= it <= 2
type Writer = ann | bo

test "a history shows every value that a record has had, with who changed it, when and why" (
  first: Value,
  corrections: List<(Value, Writer)>,
) {
  var db = State {}
  for writer in Writer.all { db.names.put(writer.name, "Name of {writer.name}") }

  var record = Record { facts: Int(first), recorded: Stamp { by: "ann", at: Moment.epoch() } }
  var latest = Int(first), changes = List<Change<Int>>()
  for i, (value, writer) in corrections {
    at = Moment.epoch() + 1m * (i + 1)
    record.correct(Int(value), "Reason {i}", Stamp { by: writer.name, at })
    if value == latest { continue }
    signed = Signature { name: "Name of {writer.name}", at }
    changes.push(Change { was: latest, became: Int(value), reason: "Reason {i}", signed })
    latest = value
  }

  recorded = Signature { name: "Name of ann", at: Moment.epoch() }
  expect of(db, record, value => value)
    == History { facts: latest, recorded, changes, struck: none }
}

test "a shift's history shows each start that it has had" (values: List<Value>) {
  started = Stamp { by: "ann", at: Moment.epoch() }
  var shift = Shift { started, handover: none }
  var latest = started.at, changes = List<Change<Moment>>()
  for i, value in values {
    (at, stamp) = (started.at + 1m * value, Stamp { by: "bo", at: started.at + 1h * i })
    shift.corrections.push(NewStart { at, reason: "Reason {i}", stamp })
    signed = Signature { name: "", at: stamp.at }
    changes.push(Change { was: latest, became: at, reason: "Reason {i}", signed })
    latest = at
  }

  recorded = Signature { name: "", at: started.at }
  expect of(State {}, shift.start_record(), at => at)
    == History { facts: latest, recorded, changes, struck: none }
}
