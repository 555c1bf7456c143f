.strip { display: grid; grid-template-columns: repeat(12, minmax(0, 1fr)); gap: .5rem .25rem; padding: 0; list-style: none }
li { display: grid; grid-template: 1.25rem auto 1fr / minmax(0, 1fr); margin: 0; font-size: .8125rem }

.zone-pre_wash { --zone: #8494a7 }
.zone-main_wash { --zone: #2a7fd0 }
.zone-rinse { --zone: #1fb0bd }
.zone-finish { --zone: #8a6fd6 }
.zone { font-size: .6875rem; font-weight: 600; letter-spacing: .05em; text-transform: uppercase; white-space: nowrap; color: var(--muted-foreground) }

.place { display: flex; align-items: center; justify-content: space-between; padding: .125rem .5rem; border-top: 4px solid var(--zone); font-size: .75rem; color: var(--muted-foreground); background: var(--secondary) }
.place.faulty { border-color: var(--warning-mark); font-weight: 600; color: var(--warning); background: var(--warning-soft) }
.place b { font-size: .875rem }

.pocket { display: flex; flex-direction: column; min-height: 6.25rem; padding: .375rem .5rem; border-radius: 0 0 .875rem .875rem; line-height: 1.3; color: var(--foreground); background: var(--selected); text-decoration: none }
a.pocket:hover { box-shadow: inset 0 0 0 2px var(--ring) }
.pocket strong { display: -webkit-box; margin-bottom: auto; overflow: hidden; overflow-wrap: anywhere; -webkit-box-orient: vertical; -webkit-line-clamp: 2 }
.pocket small { font-size: .75rem; color: var(--muted-foreground) }
.tag { display: flex; flex-wrap: wrap; justify-content: space-between }
.held { background: var(--destructive-soft); box-shadow: inset 0 0 0 1px var(--destructive) }
.held b { color: var(--destructive) }
.set-aside { background: var(--warning-soft); box-shadow: inset 0 0 0 1px var(--warning-mark) }
.set-aside b { color: var(--warning) }
.vacant { border: 1px dashed var(--border); border-top: 0; color: var(--muted-foreground); background: none }

/* Each load slides in from the compartment that it has just left. */
@media (prefers-reduced-motion: no-preference) { a.pocket { animation: push .35s ease-out } }
@keyframes push { from { translate: -30% 0; opacity: .3 } }

@media (max-width: 1000px) { .strip { grid-template-columns: repeat(6, minmax(0, 1fr)) } }
@media (max-width: 560px) {
  .strip { grid-template-columns: repeat(4, minmax(0, 1fr)) }
  li { font-size: .75rem }
  .pocket { min-height: 4.5rem; padding: .25rem .3125rem }
  .pocket small { font-size: .6875rem }
}
