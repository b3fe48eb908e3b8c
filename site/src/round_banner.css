.round-banner {
  display: flex;
  flex-wrap: wrap;
  align-items: center;
  justify-content: space-between;
  gap: 1rem;
  padding: 1rem 1.25rem;
  border-radius: var(--radius);
  background: var(--selected);
}

.round-banner > .stack { --gap: 0.375rem; flex: 1 1 22rem }
.news { font-family: var(--font-heading); font-size: 1.0625rem; font-style: italic; white-space: pre-line }
.facts { display: flex; flex-wrap: wrap; gap: 0.25rem 1.25rem; color: var(--muted-foreground) }
.facts > span { display: inline-flex; align-items: center; gap: 0.375rem }
.round-banner > .row:empty { display: none }
