@import "stet/look";

/* Water blue, which leaves red and amber for holds and rewashes. */
@palette { color: #1668b0; gray: cool }

.account { display: flex; align-items: center; gap: .5rem; color: inherit; text-decoration: none; line-height: 1.15 }
.account small { display: block; color: var(--muted-foreground) }

.pair { display: grid; grid-template-columns: repeat(auto-fit, minmax(13rem, 1fr)); gap: 1rem }
dialog:has(.pair) { width: 36rem }

/* The first screen. The log has the totals beside it where there's room, and otherwise above it. */
main.board { max-width: 96rem; --gap: .875rem; gap: .875rem }
.ledger { display: grid; grid-template-columns: minmax(0, 1fr); align-items: start; gap: 2rem; margin-top: .5rem }
@media (min-width: 1200px) {
  .ledger { grid-template-columns: minmax(0, 4fr) minmax(0, 3fr) }
  .ledger > :first-child { order: 1 }
}

.log small { display: block; color: var(--muted-foreground) }
.log tr:has(.fault) { --row-background: var(--warning-soft) }
.log tr:has(.struck) { color: var(--muted-foreground) }
.struck { text-decoration: line-through }
.badge.fault { color: var(--warning); background: none; box-shadow: inset 0 0 0 1px }

.alerts { display: flex; flex-wrap: wrap; gap: .5rem }
.alerts:not(:has(*)) { display: none }
.alerts a { flex: 1 1 20rem; text-decoration: none }
.alerts a:hover span { text-decoration: underline }

/* The fields of a load, and then its buttons, on one line where there's room. */
form.entry { display: flex; flex-flow: row wrap; align-items: start; gap: .75rem; max-width: none; padding: .75rem 1rem; background: var(--muted) }
form.entry > * { flex: 1 1 8rem }
form.entry > :first-child { flex: 3 1 14rem }
form.entry > .row { flex: 0 1 auto; align-self: end }
form.entry > .form-error { flex-basis: 100% }

/* What has been written about a load or a fault, down a line. */
.history { padding: 0; list-style: none }
.history li { display: grid; gap: .125rem; margin: 0; padding: .375rem 0 .625rem 1rem; border-left: 2px solid var(--border); overflow-wrap: anywhere }
.history small, del { color: var(--muted-foreground) }
.history q { font-style: italic }

/* A load's way through the tunnel. */
.stops { display: grid; gap: 2px; padding: 0; list-style: none; font-variant-numeric: tabular-nums }
.stops li { display: flex; flex-wrap: wrap; gap: 0 .75rem; margin: 0; padding: .375rem .75rem; border-radius: var(--radius); background: var(--muted) }
.stops b { width: 1.25rem; text-align: right }
.stops span { flex: 1; white-space: nowrap }
.stops .faulty { background: var(--destructive-soft) }
.stops a { color: var(--destructive) }

/* Signing in */
.alone { padding-top: 12vh }
.emblem { width: 2.5rem; height: 2.5rem; color: var(--primary-text) }
.sign-in { width: 100%; max-width: 24rem; margin-inline: auto }
.signed-out { visibility: hidden }
.sign-in-again { width: 26rem; border: 0; background: none; box-shadow: none }
.sign-in-again[open] { display: grid; gap: 1rem }
.sign-in-again > .row { order: -1 }
.sign-in-again::backdrop { background: var(--background) }
fieldset[name=code] { display: contents }
