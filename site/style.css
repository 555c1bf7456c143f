@import "stet/look";

/* Water blue, which leaves red and amber for holds and rewashes. */
@palette { color: #1668b0; gray: cool }

.account { display: flex; align-items: center; gap: .5rem; color: inherit; text-decoration: none; line-height: 1.15 }
.account small { display: block; color: var(--muted-foreground) }

/* Signing in */
.alone { padding-top: 12vh }
.emblem { width: 2.5rem; height: 2.5rem; color: var(--primary-text) }
.sign-in { width: 100%; max-width: 24rem; margin-inline: auto }
.signed-out { visibility: hidden }
.sign-in-again { width: 26rem; border: 0; background: none; box-shadow: none }
.sign-in-again[open] { display: grid; gap: 1rem }
.sign-in-again > .row { order: -1 }
.sign-in-again::backdrop { background: var(--background) }
fieldset[name=code] { display: contents }
