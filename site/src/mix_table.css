.under { display: block; font-size: 0.75rem; line-height: 1.2 }
.indented { padding-inline-start: 1.25rem }
.stepper { display: flex; flex-wrap: wrap; align-items: center; justify-content: end; gap: 0.25rem; min-width: 11rem }
.stepper input { width: 3.25rem; appearance: textfield; text-align: center }
.stepper input::-webkit-inner-spin-button { display: none }
.stepper :global(.field-error) { order: 1; flex-basis: 100%; white-space: normal }
.over { border-color: var(--destructive); color: var(--destructive) }
.moved { margin-inline-end: 0.25rem }

@media (width <= 44rem) {
  .stepper { min-width: 7.25rem }
  .stepper input { width: 2.75rem; padding-inline: 0 }
  .moved { display: none }
}
