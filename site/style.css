@import "stet/look";

/* Water blue, which leaves red and amber for holds and rewashes. */
@palette { color: #1668b0; gray: cool }

/* The bar is as wide as the first screen, on every screen, so that it never moves. */
@media (min-width: 800px) {
  .shell > header { padding-inline: max(2.5rem, 50% - 45.5rem) }
  nav .count { border-radius: 1rem; font-weight: 600; color: var(--destructive-foreground); background: var(--destructive-fill) }
}

/* An upright tablet has no room in the bar for icons or a name, nor for wide gaps between columns. */
@media (min-width: 800px) and (max-width: 1099px) {
  .shell > header nav svg, .account .wide-only { display: none }
}
@media (min-width: 768px) and (max-width: 1099px) {
  :is(.loads, .recalls) tr > * { min-width: 0; padding-inline: .375rem }
  :is(.loads, .recalls, .ready) .wrap { overflow-wrap: anywhere }
  :is(.loads, .recalls) td a { white-space: nowrap }

  /* A touch screen would otherwise get larger text. */
  :is(.loads, .recalls) td, .recalls td button { font-size: .875rem }
}
.account { display: flex; align-items: center; gap: .5rem; color: inherit; text-decoration: none; line-height: 1.15 }
.account small { display: block; color: var(--muted-foreground) }

h1 { overflow-wrap: anywhere }
.pair { display: grid; grid-template-columns: repeat(auto-fit, minmax(13rem, 1fr)); gap: 1rem }
dialog:has(.pair) { width: 36rem }

/* The first screen. The log has the totals beside it where there's room, and otherwise above it. */
main.board { max-width: 96rem; --gap: .875rem; gap: .875rem }
.ledger { display: grid; grid-template-columns: minmax(0, 1fr); align-items: start; gap: 2rem; margin-top: .5rem }
@media (min-width: 1260px) {
  .ledger { grid-template-columns: minmax(0, 4fr) minmax(0, 3fr) }
  .ledger > :first-child { order: 1 }
}

.stats { display: grid; grid-template-columns: repeat(3, minmax(0, 1fr)); gap: 1rem }
.totals tr > :first-child { min-width: 0 }
.totals tr > :not(:first-child) { padding-inline-start: .625rem }
.totals tr > :not(:last-child) { padding-inline-end: 0 }
.totals .total { font-weight: 600 }
@media (max-width: 560px) {
  .stats dd { font-size: 1.125rem }
  .board > header button { padding-inline: .5rem }
  .board > header button svg { display: none }

  /* A phone has no room for "Washing" and "Total". */
  .totals tr > :is(:nth-child(2), :nth-child(6)) { display: none }
}

.log small { display: block; color: var(--muted-foreground) }
.log tr:has(.fault) { --row-background: var(--warning-soft) }
.log tr:has(.struck) { color: var(--muted-foreground) }
.struck { text-decoration: line-through }
.badge.fault { color: var(--warning); background: none; box-shadow: inset 0 0 0 1px }

.alerts { display: flex; flex-wrap: wrap; gap: .5rem }
.alerts:not(:has(*)) { display: none }
.alerts a { flex: 1 1 20rem; text-decoration: none }
.alerts a:hover span { text-decoration: underline }

/* The fields of a load, and then its buttons, on one line where there's room. */
form.entry { display: flex; flex-flow: row wrap; align-items: start; gap: .75rem; max-width: none; padding: .75rem 1rem; background: var(--muted) }
form.entry > * { flex: 1 1 8rem; margin: 0 }
form.entry label { margin: 0 }
form.entry > .row button:not(.primary) { box-shadow: inset 0 0 0 1px var(--input) }
form.entry > :first-child { flex: 3 1 14rem }
form.entry > .row { flex: 0 1 auto }
@media (min-width: 860px) { form.entry > .row { margin-top: 1.625rem } }
form.entry > .form-error { flex-basis: 100% }

/* What has been written about a load or a fault, down a line. */
.history { padding: 0; list-style: none }
.history li { display: grid; gap: .125rem; margin: 0; padding: .375rem 0 .625rem 1rem; border-left: 2px solid var(--border); overflow-wrap: anywhere }
.history small, del { color: var(--muted-foreground) }
.history q { font-style: italic }

/* The faults that a decision is about. */
.reports li { overflow-wrap: anywhere }
.reports small { display: block; color: var(--muted-foreground) }

/* The ready loads have the customers beside them where there's room, and otherwise above them. */
.shelf { display: grid; grid-template-columns: minmax(0, 1fr); align-items: start; gap: 2rem }
@media (min-width: 1000px) { .shelf { grid-template-columns: minmax(0, 1fr) minmax(0, 2fr) } }
.stocks button { text-align: start; white-space: normal; overflow-wrap: anywhere }
.stocks tr:has([aria-pressed=true]), .ready tr:has(:checked) { --row-background: var(--selected) }

.ready tr > :first-child { text-align: start }

/* The label gives a finger room around the box. */
.ready label { display: inline-flex; margin: -.625rem .25rem -.625rem -.625rem; padding: .75rem; vertical-align: middle }
.ready input { width: 1.25rem; height: 1.25rem; margin: 0 }
.ticks { max-height: 40vh; margin-block: 0; overflow-y: auto }

/* A load that has come back, in a delivery's table. */
.returned { display: grid; overflow-wrap: anywhere }
.returned small { color: var(--muted-foreground) }
.returned q { font-style: italic }

/* A load's way through the tunnel. */
.stops { display: grid; gap: 2px; padding: 0; list-style: none; font-variant-numeric: tabular-nums }
.stops li { display: flex; flex-wrap: wrap; gap: 0 .75rem; margin: 0; padding: .375rem .75rem; border-radius: var(--radius); background: var(--muted) }
.stops b { width: 1.25rem; text-align: right }
.stops small { width: 4.5rem; align-self: center; color: var(--muted-foreground) }
.stops span { flex: 1; white-space: nowrap }
.stops .faulty { background: var(--destructive-soft) }
.stops a { color: var(--destructive) }

/* Signing in */
.alone { padding-top: 12vh }
.emblem { width: 2.5rem; height: 2.5rem; color: var(--primary-text) }
.sign-in { width: 100%; max-width: 24rem; margin-inline: auto }
.signed-out { visibility: hidden }
.sign-in-again { width: 26rem; border: 0; background: none; box-shadow: none }
.sign-in-again[open] { display: grid; gap: 1rem }
.sign-in-again > .row { order: -1 }
.sign-in-again::backdrop { background: var(--background) }
fieldset[name=code] { display: contents }
