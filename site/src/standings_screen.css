.movement { white-space: nowrap }

/* A long name would otherwise push the totals and their marks out of sight. */
.standings :global(td.wrap) { overflow-wrap: anywhere }

/* A phone has no room for the latest round's cost, which is under Past rounds too, or for what's
   over the benchmark, which the last two columns add up to. */
@media (width <= 44rem) {
  .standings :global(:is(th, td):is(:nth-child(3), :nth-child(5))) { display: none }
}

@media (width <= 50rem) {
  .standings :global(:is(th, th *)) { white-space: normal }
  .standings :global(:is(th, td)) { width: auto; min-width: 0; font-size: 0.8125rem }
  .standings :global(th:last-child) { min-width: 4.5rem }
}
