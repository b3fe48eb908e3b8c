@import "stet/look";

/* The build works out the page's colors from this one. `stet doc PAGE-PARTS.look` has the other settings, and the classes. */
@palette { color: #4d6b1f; gray: warm }

.sign-in { width: 100%; max-width: 24rem; margin-inline: auto }
.signed-out { visibility: hidden }
.sign-in-again { width: 26rem; border: 0; background: none; box-shadow: none }
.sign-in-again[open] { display: grid; gap: 1rem }
.sign-in-again > .row { order: -1 }
.sign-in-again::backdrop { background: var(--background) }
fieldset[name=code] { display: contents }

:root { --font-heading: "Iowan Old Style", "Palatino Linotype", Charter, Georgia, serif }

/* These quote the names in a feed, which can be 40 letters with no space. */
hgroup, small, .alert, .form-error { overflow-wrap: anywhere }

.short-form { max-width: 28rem }

.with-aside { display: grid; grid-template-columns: minmax(0, 1fr) 20rem; gap: 1.25rem; align-items: start }
input.amount { width: 4.75rem; text-align: end; font-variant-numeric: tabular-nums }

@media (width <= 60rem) {
  .with-aside { grid-template-columns: minmax(0, 1fr) }
}

tr:has(.is-me) { --row-background: var(--selected) }
.is-me { font-weight: 600 }

/* For a table that stays a table on a phone. */
.snug .field-error { white-space: normal }

@media (width <= 44rem) {
  input.amount { width: 3.75rem }
  .snug th { font-size: 0.75rem }
  .snug :is(th, td) { padding-inline: 0.25rem }
  .snug :is(th, td):last-child { padding-inline-end: 0.625rem }
  .snug :is(th, td):first-child { padding-inline-start: 0.625rem }
}
