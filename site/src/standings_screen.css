.movement { white-space: nowrap }

/* A phone has no room for the latest round's cost, which is under Past rounds too. */
@media (width <= 44rem) {
  .standings :global(:is(th, td):nth-child(3)) { display: none }
  .standings :global(:is(th, th *)) { white-space: normal }
}
