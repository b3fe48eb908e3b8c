.under { display: block; font-size: 0.75rem; line-height: 1.3 }
.stepper { display: flex; flex-wrap: wrap; align-items: center; justify-content: end; gap: 0.25rem; min-width: 10.5rem }
.stepper input { width: 3.25rem; appearance: textfield; text-align: center }
.stepper input::-webkit-inner-spin-button { display: none }
.stepper :global(.field-error) { order: 1; flex-basis: 100% }
.over { border-color: var(--destructive); color: var(--destructive) }
.moved { margin-inline-end: 0.25rem }
.movement { display: inline-block; min-width: 3.5rem; font-size: 0.75rem }
.particulars { display: none }

/* On a phone or a tablet, or beside the gauges in a small window, three columns move under the
   ingredient's name. */
@media (width <= 49rem), (60rem < width <= 72rem) {
  .mix-table :global(:is(th, td):nth-child(n + 2):nth-child(-n + 4)) { display: none }
  .particulars { display: block; white-space: normal }
}

@media (width <= 44rem) {
  .movement { display: block; min-width: 0 }
  .stepper { min-width: 7.5rem }
  .stepper input { width: 2.75rem; padding-inline: 0 }
  .moved { display: none }
}
