.workbench { max-width: none }
.starting, .repriced { max-width: none }
aside > button { width: 100% }

@media (width > 60rem) {
  aside { position: sticky; top: 4.5rem }
}
