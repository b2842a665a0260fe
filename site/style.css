@import "stet/look";

/* The red of a concert hall's seats, on the paper of a printed program. */
@palette { color: #8c1d35; gray: warm }

:root { --font-heading: "Iowan Old Style", "Palatino Linotype", Palatino, Georgia, serif }

.brand { font-family: var(--font-heading); font-size: 1.1rem }
.me { display: flex; align-items: center; gap: .5rem; color: inherit; text-decoration: none }

.columns.top { align-items: start }
.with-aside { display: grid; gap: 2rem 3rem; grid-template-columns: minmax(0, 1fr); align-items: start }
@media (width > 56rem) { .with-aside { grid-template-columns: minmax(0, 1fr) 22rem } }

/* Signing in */
.foyer { max-width: 28rem; padding-top: 10vh }
.foyer .brand { display: flex; align-items: center; justify-content: center; gap: .6rem; font-size: 1.4rem; color: inherit; text-decoration: none }
.sign-in { width: 100%; max-width: 24rem; margin-inline: auto }
.signed-out { visibility: hidden }
.sign-in-again { width: 26rem; border: 0; background: none; box-shadow: none }
.sign-in-again[open] { display: grid; gap: 1rem }
.sign-in-again > .row { order: -1 }
.sign-in-again::backdrop { background: var(--background) }
fieldset[name=code] { display: contents }
