// How a load or a fault was first recorded, and each thing that has been done to it since.
import ../../src/history { History, Signature }
import ./layout
import ./words

pub view HistoryList<T: Owned + Copy + Equal>(history: History<T>, facts: view(T)) {
  <ol class="history">
    <li>
      <Signed verb="Recorded" signature={history.recorded}/>
      if history.changes.first() is some(change) {
        <del>facts(change.was)</del>
      } else {
        <Version is_current={history.struck is none}>facts(history.facts)</Version>
      }
    </li>
    for i, change in history.changes key i {
      <li>
        <Signed verb="Corrected" signature={change.signed}/>
        <Version is_current={history.struck is none and i == history.changes.size - 1}>
          facts(change.became)
        </Version>
        <q>{change.reason}</q>
      </li>
    }
    if history.struck is some(struck) {
      <li><Signed verb="Struck out" signature={struck.signed}/><q>{struck.reason}</q></li>
    }
  </ol>
}

view Version(is_current: Bool, children: view()) {
  if is_current { <span>children()</span> } else { <del>children()</del> }
}

pub view Signed(verb: Str, signature: Signature) {
  <small>"{verb} by {signature.name}, {words.day_and_time(signature.at)}"</small>
}
