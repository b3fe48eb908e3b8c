.rounds { --gap: 0.375rem }
.move { display: block }
.batches :global(td.recipe) { width: 60% }
.recipe-cell { display: grid; flex: 1; gap: 0.25rem; padding-block: 0.375rem; text-align: start }
q { font-family: var(--font-heading); font-size: 1rem; font-style: italic; overflow-wrap: anywhere }

@media (width <= 44rem) {
  .batches :global(td.recipe) { width: 100% }
  .recipe-cell :global(.mix-bar) { min-width: 0 }
}
