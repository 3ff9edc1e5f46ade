@import "stet/look";

@palette { color: #1f56c3; gray: cool }

/* Signing in */

.doorway { display: grid; gap: 1.5rem; align-content: center; min-height: 100dvh; max-width: 26rem; margin-inline: auto; padding: 1rem }
.doorway .brand { display: flex; gap: 0.6rem; align-items: center; margin-bottom: 0.5rem; color: var(--primary-text); font-size: 1.6rem; font-weight: 700 }
.doorway .brand svg { width: 2rem; height: 2rem }
.sign-in { width: 100%; max-width: 24rem; margin-inline: auto }
.signed-out { visibility: hidden }
.sign-in-again { width: 26rem; border: 0; background: none; box-shadow: none }
.sign-in-again[open] { display: grid; gap: 1rem }
.sign-in-again > .row { order: -1 }
.sign-in-again::backdrop { background: var(--background) }
fieldset[name=code] { display: contents }

/* The frame */

.whoami { flex-wrap: nowrap }
.whoami a { display: flex; gap: 0.5rem; align-items: center; min-width: 0; color: inherit; text-decoration: none }
.whoami .wide-only { overflow: hidden; text-overflow: ellipsis; white-space: nowrap }

/* Forms */

.field { display: grid; gap: 0.375rem }
.field > small:not(.field-error) { color: var(--muted-foreground) }
