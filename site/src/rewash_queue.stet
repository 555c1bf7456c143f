// The loads that have to go round again, with a button for the operator who feeds each one.
import icons { Icon }
import widgets/toasts
import ../../share/load { Load }
import ../../src/rewashing
import ./words

pub view RewashQueue(loads: List<Load>, may_feed: Bool) {
  <div>
    <h2>"To rewash"</h2>
    <ul class="list queue">
      for load in loads { <QueuedLoad load={load} may_feed={may_feed}/> }
    </ul>
  </div>
}

view QueuedLoad(load: Load, may_feed: Bool) {
  linen = load.linen else return

  <li>
    <div>
      <a href="/loads/{load.number}">"#{load.number} {linen.customer}"</a>
      <small>" {linen.kind.label} · {words.kilos(linen.weight)}"</small>
    </div>
    if load.compartment is some(compartment) {
      <small class="muted">"Still in compartment {compartment}"</small>
    } else if load.away_on is some(delivery) {
      <small class="muted">
        "Away on " <a href="/deliveries/{delivery}">"delivery {delivery}"</a>
        ". It can't go in until it's returned."
      </small>
    } else if may_feed {
      <button aria-label="Feed load {load.number} back in" on.click={await feed(load.number)}>
        <Icon name={icons.rotate_ccw}/>
        "Feed back in"
      </button>
    } else {
      <small class="muted">"Ready to go in"</small>
    }
  </li>
}

fn feed(number: Int) {
  again = await Server.rewashing.feed(number)
  toasts.show("Load {number} is back in, as load {again}.", kind: :success)
}
