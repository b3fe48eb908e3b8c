form { max-width: 54rem }
.limits { display: grid; grid-template-columns: 2fr repeat(4, 1fr); gap: 0.75rem }
.ingredients { display: grid; gap: 0.5rem }
.ingredient { display: grid; grid-template-columns: 2fr repeat(4, 1fr) auto; gap: 0.75rem; align-items: start }
.cell { display: grid; gap: 0.25rem; min-width: 0 }
.caption { font-size: 0.875rem; font-weight: 500; white-space: nowrap }

@media (width > 44rem) {
  .ingredient:not(:first-child) .caption { display: none }
  .ingredient:first-child > button { margin-top: 1.6rem }
}

@media (width <= 44rem) {
  .limits { grid-template-columns: 1fr 1fr }
  .limits > :global(:first-child) { grid-column: span 2 }
  .ingredient { grid-template-columns: repeat(4, 1fr); gap: 0.5rem; padding-block: 0.75rem; border-top: 1px solid var(--border) }
  .ingredient > :first-child { grid-column: span 3 }
  .ingredient > button { grid-area: 1 / 4; place-self: end }
  .caption { font-size: 0.75rem }
}
