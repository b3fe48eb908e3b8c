.movement { white-space: nowrap }

/* A phone has no room for the latest round's cost, which is under Past rounds too, or for what's
   over the benchmark, which the last two columns add up to. */
@media (width <= 44rem) {
  .standings :global(:is(th, td):is(:nth-child(3), :nth-child(5))) { display: none }
  .standings :global(:is(th, th *)) { white-space: normal }
  .standings :global(:is(th, td)) { width: auto; min-width: 0; font-size: 0.8125rem }
}
