// How weights, times and places are written on every screen.
import locale
import ../../share/fault { Fault }
import ../../share/linen { Amount, Kilos, Linen }
import ../../share/load { Load }
import ../../share/span { Span }

pub fn figure(weight: Kilos) -> Text { locale.number(weight, decimals: 1) }
pub fn kilos(weight: Kilos) -> Text { "{figure(weight)} kg" }
pub fn loads(count: Int) -> Text { count.with_noun("load", "loads") }
pub fn amount(sum: Amount) -> Text { "{loads(sum.loads)}, {kilos(sum.weight)}" }

pub fn weight_of(some_loads: [Load]) -> Text {
  kilos(Kilos.units(some_loads.sum(load => load.linen?.weight.units else 0)))
}

pub fn day(at: Moment) -> Text { locale.moment_date(at, :month_and_day) }
pub fn day_and_time(at: Moment) -> Text { "{day(at)}, {locale.moment_time(at)}" }

pub fn period(during: Span) -> Text {
  start = day_and_time(during.start)
  end = during.end else return "since {start}"
  "{start} to {if is_same_day(during.start, end) { locale.moment_time(end) } else { day_and_time(end) }}"
}

pub fn place(load: Load) -> Text {
  if load.away_on is some(delivery) { return "Delivery {delivery}" }
  if load.compartment is some(number) { "Compartment {number}" } else { "Out" }
}

pub fn circumstances(report: Fault) -> Text {
  "{report.kind.label} · Compartment {report.compartment} · {period(report.during)}"
}

pub fn contents(load: Linen) -> Text { "{load.customer}, {load.kind.label}, {kilos(load.weight)}" }

// A load spends only a minute or two in a compartment, so this has the seconds.
pub fn stay(during: Span) -> Text {
  start = locale.moment_time(during.start, :medium)
  end = during.end else return "since {start}"
  times = "{start} to {locale.moment_time(end, :medium)}"
  if is_same_day(during.start, end) { times } else { "{times} on {day(end)}" }
}

fn is_same_day(a: Moment, b: Moment) -> Bool { locale.moment_date(a) == locale.moment_date(b) }
