.cost { display: block; font: 600 2.25rem/1.1 var(--font-heading); font-variant-numeric: tabular-nums }
.saving { display: block }
.gauge { display: grid; gap: 0.375rem }

.reading { display: flex; align-items: center; gap: 0.375rem; font-weight: 500 }
.reading strong { margin-inline-start: auto; font-variant-numeric: tabular-nums }
.mark { display: flex; color: var(--success) }
.missed :is(.mark, strong) { color: var(--destructive) }

.track { position: relative; height: 0.5rem; border-radius: 1rem; background: var(--secondary) }
.track > span { position: absolute; inset-block: 0; border-radius: 1rem; transition: left 150ms, width 150ms }
.allowed { left: 25%; width: 50%; background: color-mix(in srgb, var(--success-mark) 45%, transparent) }
.track > .needle { inset-block: -0.25rem; width: 0.25rem; margin-left: -0.125rem; background: var(--foreground) }
.used { background: var(--success-mark) }
.used.over { background: var(--destructive) }
.reading small { line-height: inherit }

.summary {
  position: sticky;
  z-index: 3;
  top: 3.25rem;
  display: flex;
  justify-content: space-between;
  margin: 0;
  padding: 0.5rem 0.75rem;
  border: 1px solid var(--border);
  border-radius: var(--radius);
  background: var(--card);
}

.summary dt { color: var(--muted-foreground); font-size: 0.75rem }
.summary dd { margin: 0; font-weight: 600; font-variant-numeric: tabular-nums }

@media (width > 60rem) {
  .summary { display: none }
}
