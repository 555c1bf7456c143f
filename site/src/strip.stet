// The live strip of the tunnel, with a cell for each compartment.
import ../../share/load { Load }
import ../../share/washer { Compartment, compartment_count, zone_of }
import ./words

pub view Strip(loads: List<Load?>, faulty: List<Compartment>) {
  <ol class="strip" aria-label="The tunnel now">
    for i, load in loads key i {
      compartment = Compartment.of(i + 1) else continue
      <Cell compartment={compartment} load={load} is_faulty={faulty.has(compartment)}/>
    }
  </ol>
}

view Cell(compartment: Compartment, load: Load?, is_faulty: Bool) {
  live zone = zone_of(compartment)
  live starts_zone = compartment == 1 or zone_of(compartment - 1) != @zone

  <li class="zone-{@zone.name}">
    <span class="zone">
      if @starts_zone { {@zone.label} }
    </span>
    <span class="place" class.faulty={is_faulty}>
      <b>"{compartment}"</b>
      if is_faulty {
        " Fault"
      } else if compartment == 1 {
        " In →"
      } else if compartment == compartment_count {
        " Out →"
      }
    </span>
    if load is some(inside) {
      <Pocket load={inside} key={inside.number}/>
    } else {
      <span class="pocket vacant">"Nothing yet"</span>
    }
  </li>
}

view Pocket(load: Load) {
  <a
    href="/loads/{load.number}"
    class="pocket"
    class.vacant={load.linen is none}
    class.held={load.status == :held}
    class.set-aside={load.status == :to_rewash}
  >
    <small class="tag">
      "#{load.number} "
      if load.status == :held {
        <b>"Held "</b>
      } else if load.status == :to_rewash {
        <b>"Set aside "</b>
      } else if load.rewash_of is not none {
        <b>"Rewash "</b>
      }
    </small>
    if load.linen is some(linen) {
      <strong>{linen.customer}</strong>
      <small>" {linen.kind.label} "</small>
      <span>{words.kilos(linen.weight)}</span>
    } else {
      "Empty"
    }
  </a>
}
