.workbench { max-width: none }
.starting { max-width: none }
aside > button { width: 100% }

@media (width > 60rem) {
  aside { position: sticky; top: 4.5rem }
}
