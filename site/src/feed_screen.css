/* This table scrolls under its names, so they're neither squeezed nor allowed to cover it. */
.pin-first :global(.ingredient-name) { width: max-content; max-width: 35vw }
