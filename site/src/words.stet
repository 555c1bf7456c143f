// How weights, times and places are written on every screen.
import locale
import ../../share/fault { Fault }
import ../../share/linen { Kilos }
import ../../share/span { Span }
import ../../share/washer { Compartment }

pub fn figure(weight: Kilos) -> Text { locale.number(weight, decimals: 1) }
pub fn kilos(weight: Kilos) -> Text { "{figure(weight)} kg" }
pub fn loads(count: Int) -> Text { count.with_noun("load", "loads") }

pub fn day(at: Moment) -> Text { locale.moment_date(at, :month_and_day) }
pub fn day_and_time(at: Moment) -> Text { "{day(at)}, {locale.moment_time(at)}" }

pub fn period(during: Span) -> Text {
  start = day_and_time(during.start)
  end = during.end else return "since {start}"
  is_same_day = locale.moment_date(end) == locale.moment_date(during.start)
  "{start} to {if is_same_day { locale.moment_time(end) } else { day_and_time(end) }}"
}

pub fn place(compartment: Compartment?) -> Text {
  if compartment is some(number) { "Compartment {number}" } else { "Out" }
}

pub fn circumstances(report: Fault) -> Text {
  "{report.kind.label} · Compartment {report.compartment} · {period(report.during)}"
}
