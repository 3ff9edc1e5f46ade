@import "stet/look";

@palette { color: #1f56c3; gray: cool }

/* Signing in */

.doorway { display: grid; gap: 1.5rem; align-content: center; min-height: 100dvh; max-width: 26rem; margin-inline: auto; padding: 1rem }
.doorway .brand { display: flex; gap: 0.6rem; align-items: center; margin-bottom: 0.5rem; color: var(--primary-text); font-size: 1.6rem; font-weight: 700 }
.doorway .brand svg { width: 2rem; height: 2rem }
.sign-in { width: 100%; max-width: 24rem; margin-inline: auto }
.signed-out { visibility: hidden }
.sign-in-again { width: 26rem; border: 0; background: none; box-shadow: none }
.sign-in-again[open] { display: grid; gap: 1rem }
.sign-in-again > .row { order: -1 }
.sign-in-again::backdrop { background: var(--background) }
fieldset[name=code] { display: contents }

/* The frame */

.whoami { flex-wrap: nowrap }
.whoami a { display: flex; gap: 0.5rem; align-items: center; min-width: 0; color: inherit; text-decoration: none }
.whoami .wide-only { overflow: hidden; text-overflow: ellipsis; white-space: nowrap }

/* Forms */

.field { display: grid; gap: 0.375rem }
.field > small:not(.field-error) { color: var(--muted-foreground) }

/* Languages, currencies and countries each keep one color throughout. */

:root { --language: light-dark(#7c4dd6, #b197fc); --currency: light-dark(#c27400, #f2b04e); --country: light-dark(#0b8593, #4fc6d3) }
.scope-language { --scope: var(--language) }
.scope-currency { --scope: var(--currency) }
.scope-country { --scope: var(--country) }
.scope-icon { display: grid; flex: none; place-items: center; width: 2.5rem; height: 2.5rem; border-radius: var(--radius); background: color-mix(in srgb, var(--scope) 14%, transparent); color: var(--scope) }
.scope-icon svg { width: 1.25rem; height: 1.25rem }
.card-heading { display: flex; gap: 0.75rem; align-items: center }
.card-heading hgroup { flex: 1; min-width: 0 }

/* Tasks */

.scopes { --column-width: 17rem; --gap: 1rem; align-items: start }
.task { flex-wrap: nowrap; gap: 0.25rem; align-items: start; overflow-wrap: anywhere }
.task strong { font-weight: 500 }
