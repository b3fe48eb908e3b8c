@media (width <= 44rem) {
  .market :global(:is(th, td)) { padding-inline: 0.25rem }
}
