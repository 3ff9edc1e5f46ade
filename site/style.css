@import "stet/look";

@palette { color: #1f56c3 }

/* Signing in */

.doorway { display: grid; gap: 1.5rem; align-content: center; min-height: 100dvh; max-width: 26rem; margin-inline: auto; padding: 1rem }
.doorway .brand { display: flex; gap: 0.6rem; align-items: center; margin-bottom: 0.5rem; color: var(--primary-text); font-size: 1.6rem; font-weight: 700 }
.doorway .brand svg { width: 2rem; height: 2rem }
.sign-in { width: 100%; max-width: 24rem; margin-inline: auto }
.signed-out { visibility: hidden }
.sign-in-again { width: 26rem; border: 0; background: none; box-shadow: none }
.sign-in-again[open] { display: grid; gap: 1rem }
.sign-in-again > .row { order: -1 }
.sign-in-again::backdrop { background: var(--background) }

/* The frame */

.problem { max-width: 36rem; margin: 15vh auto 0; padding: 1rem }
.person { gap: 0.5rem }
.cards { --column-width: 22rem; --gap: 1rem; align-items: start }
.whoami { flex-wrap: nowrap }
.whoami a { display: flex; gap: 0.5rem; align-items: center; min-width: 0; color: inherit; text-decoration: none }
.whoami .wide-only { overflow: hidden; text-overflow: ellipsis; white-space: nowrap }

/* Notes and reasons have to be read in full. */
.list small { white-space: normal }

/* Forms */

.field { display: grid; gap: 0 }
.field > label { margin-bottom: 0.375rem }
.field > small { margin-top: 0.375rem }
.field > small:not(.field-error) { color: var(--muted-foreground) }

/* Languages, currencies and countries each keep one color throughout. */

:root { --language: light-dark(#7c4dd6, #b197fc); --currency: light-dark(#c27400, #f2b04e); --country: light-dark(#0b8593, #4fc6d3) }
.scope-language { --scope: var(--language) }
.scope-currency { --scope: var(--currency) }
.scope-country { --scope: var(--country) }
.scope-icon { display: grid; flex: none; place-items: center; width: 2.5rem; height: 2.5rem; border-radius: var(--radius); background: color-mix(in srgb, var(--scope) 14%, transparent); color: var(--scope) }
.scope-icon svg { width: 1.25rem; height: 1.25rem }
.card-heading { display: flex; gap: 0.75rem; align-items: center }
.card-heading hgroup { flex: 1; min-width: 0 }

/* Tasks */

.scopes { --column-width: 17rem }
.task { flex-wrap: nowrap; gap: 0.25rem; align-items: start; overflow-wrap: anywhere }
.task strong { font-weight: 500 }
.batch { max-height: 45dvh }

/* Countries and their figures */

.with-aside { display: grid; grid-template-columns: minmax(0, 1fr); gap: 1rem; align-items: start }
@media (min-width: 70rem) {
  .with-aside { grid-template-columns: minmax(0, 1fr) 20rem }
  .with-aside > aside { grid-area: 1 / 2 }
}
/* On a narrow screen, the checklist goes between the two cards that are otherwise beside it. */
@media (max-width: 69.99rem) {
  .with-aside > aside { display: contents }
  .savings-card { order: 1 }
}
.figure { font-size: 1.5rem; font-weight: 650; letter-spacing: -0.02em; font-variant-numeric: tabular-nums }
progress { width: 100% }
.country-link { position: relative; display: inline-flex; gap: 0.45em; align-items: baseline }
.country-link a { color: inherit; font-weight: 500; text-decoration: none }
/* The link covers the flag too, so a country that was saved with an invisible name can be opened. */
.country-link a::before { content: ""; position: absolute; inset: 0 }
.country-link a:hover { text-decoration: underline }
.bar { display: flex; height: 0.5rem }
.savings { display: grid; gap: 0.8rem; margin: 0; padding: 0; list-style: none }
.savings li { display: grid; grid-template-columns: 1fr auto auto; gap: 0.3rem 0.6rem; align-items: baseline; margin: 0 }
.savings strong { min-width: 4.2em; text-align: end }
.savings .bar { grid-column: 1 / -1 }
.savings .stays { border-radius: 3px 0 0 3px; background: var(--primary) }
.savings .goes { border-radius: 0 3px 3px 0; background: repeating-linear-gradient(-45deg, var(--success) 0 2px, color-mix(in srgb, var(--success) 20%, transparent) 2px 5px) }
.sharers { display: flex; flex-wrap: wrap; gap: 0.1rem 0.7rem }
.subtitle { display: block; color: var(--muted-foreground); font-weight: 400 }
.brief-savings { display: inline-flex; flex-wrap: wrap; gap: 0.35rem; align-items: center }
td.table-select { padding-inline-start: 0 }
tr:has(td.table-select :checked) { --row-background: color-mix(in srgb, var(--primary) 10%, var(--background)) }
.combined { position: sticky; bottom: 1rem; z-index: 2; display: flex; flex-wrap: wrap; gap: 0 1.25rem; align-items: center; min-height: 4.75rem; border-color: var(--primary); box-shadow: 0 6px 24px #0002 }
.combined > p { margin: 0 }
.combined > :first-child { flex: 1 1 14rem; font-weight: 500 }
@media (max-width: 60rem) { .combined { bottom: 4.25rem; padding-block: 0.5rem } }

/* Jobs */

.job { flex-wrap: nowrap; align-items: start; overflow-wrap: anywhere }
.job > svg { flex: none; width: 1.25rem; height: 1.25rem; margin-top: 0.1rem; color: var(--muted-foreground) }
.job > div { flex: 1; min-width: 0 }
.job strong { font-weight: 500 }
.job.claimed > svg { color: var(--primary-text) }
.job.finished > svg, .finish { color: var(--success) }
.job.finished strong, .job.waived strong { color: var(--muted-foreground) }
.job.reopened > svg, .job .reason { color: var(--warning) }
.waiver { display: block; color: var(--foreground); font-weight: 400; overflow-wrap: anywhere }
.job-buttons { display: inline-flex; flex: none; gap: 0.25rem; align-items: center }

/* The roadmap */

.hero {
  display: grid; grid-template-columns: repeat(auto-fit, minmax(min(19rem, 100%), 1fr)); gap: 1.5rem; align-items: center;
  padding: clamp(1rem, 3vw, 2rem); border-radius: calc(2 * var(--radius));
  background: linear-gradient(120deg, color-mix(in srgb, var(--primary) 14%, var(--background)), color-mix(in srgb, var(--country) 12%, var(--background)));
}
.hero h1 { font-size: clamp(2rem, 4.5vw, 3.25rem); line-height: 1.1; overflow-wrap: anywhere }
.hero h2 { font-size: 1rem }
.hero + .stats > div { border: 0 }
.eyebrow { color: var(--primary-text); font-size: 0.8rem; font-weight: 650; letter-spacing: 0.08em; text-transform: uppercase }
.verdict { font-size: 1.15rem }
.legend { display: flex; gap: 1rem; color: var(--muted-foreground); font-size: 0.8rem }
.legend span::before { content: ""; display: inline-block; width: 0.65rem; height: 0.65rem; margin-inline-end: 0.35rem; border-radius: 2px; background: var(--scope) }
.order { padding: 0; list-style: none; counter-reset: turn }
.order li { display: grid; grid-template-columns: 1.5rem 10rem 9.5rem 1fr 4.5rem; gap: 0.3rem 0.5rem; align-items: center; margin: 0; padding-block: 0.45rem; font-variant-numeric: tabular-nums }
.order li::before { counter-increment: turn; content: counter(turn); color: var(--muted-foreground) }
.order .bar { height: 1.1rem; overflow: hidden; border-radius: 4px; background: var(--muted) }
.order .piece { background: var(--scope); print-color-adjust: exact }
.so-far { text-align: end }
@media (max-width: 60rem) {
  .order li { grid-template-columns: 1.25rem 1fr auto 4rem }
  .order .cost { grid-column: 3 / 5; text-align: end }
  .order .bar { grid-column: 2 / 4; height: 0.6rem }
}
.flags { display: inline-flex; flex-wrap: wrap; gap: 0 0.4em }
