// All that the lead has decided about a load, the oldest first.
import calls
import locale
import widgets/dialog
import ../../share/load { Case, Load }
import ../../src/holds
import ../../src/load_file { SignedDecision }
import ./history_list { Signed }

pub view DecisionList(load: Load, decisions: List<SignedDecision>, may_decide: Bool) {
  live decision = calls.deciding_on(Case.of(load))
  live can_be_undone = decisions.last()?.verdict != :undo and load.status is not :rewashed | :struck

  fn take_back() {
    detail = "Any fault that touched load {load.number} will hold it again."
    if await dialog.confirm("Take back the decision?", detail: detail, accept: "Take it back") {
      await Server.holds.take_back(@decision.seen)
    }
  }

  <h2>"Decisions"</h2>
  <ol class="history decisions">
    for i, made in decisions key i { <DecisionItem made={made}/> }
  </ol>
  if may_decide and @can_be_undone {
    <div><button on.click={await take_back()}>"Take back the decision"</button></div>
  }
}

view DecisionItem(made: SignedDecision) {
  <li>
    match made.verdict {
      :release(granted) => {
        <Signed verb="Released" signature={made.signed}/>
        <span>"Cleared of {locale.list(granted.map(it => "fault {it.fault}"))}"</span>
      }
      :rewash => <Signed verb="Rewash ordered" signature={made.signed}/>
      :undo => <Signed verb="Taken back" signature={made.signed}/>
    }
    if not made.note.is_blank() { <q>{made.note}</q> }
  </li>
}
