@media (width > 60rem) {
  aside { position: sticky; top: 4.5rem }
}
