.chart { --names: 8rem; position: relative; margin: 0.75rem var(--names) 1.75rem 4rem; font-size: 0.8125rem }
svg { display: block; width: 100%; height: 100%; overflow: visible }
text { fill: var(--muted-foreground); font-variant-numeric: tabular-nums }
.amount-tick { text-anchor: end; dominant-baseline: middle }
.round-tick { text-anchor: middle }
.rule { stroke: var(--border) }

g line { stroke: var(--tone); stroke-width: 1.75; stroke-linecap: round }
g circle { fill: var(--tone); stroke: transparent; stroke-width: 10 }
g.mine line, g.pointed line { stroke-width: 3.5 }
g.benchmark line { stroke-dasharray: 5 5 }
.pointing :is(g, li):not(.pointed) { opacity: 0.2 }

.names { position: absolute; inset: 0 auto 0 100%; width: var(--names); margin: 0; padding: 0; list-style: none }

.names li {
  position: absolute;
  inset-inline: 0.625rem 0;
  margin: 0;
  line-height: 18px;
  white-space: nowrap;
  translate: 0 -50%;
  cursor: default;
}

.names li::before { content: "●"; display: inline-block; width: 0.9em; color: var(--tone) }

/* Only the name is shortened, and it leaves room for the dot before it and the mark after it. */
.name { display: inline-block; max-width: calc(100% - 1.5em); overflow: hidden; text-overflow: ellipsis; vertical-align: top }

.names .mine { font-weight: 700 }

.mine { --tone: var(--foreground) }
.benchmark { --tone: var(--muted-foreground) }
.tone-0 { --tone: var(--chart-2) }
.tone-1 { --tone: var(--chart-3) }
.tone-2 { --tone: var(--chart-4) }
.tone-3 { --tone: var(--chart-5) }
.tone-4 { --tone: var(--chart-6) }
.tone-5 { --tone: var(--chart-7) }
.tone-6 { --tone: var(--chart-8) }

@media (width <= 44rem) {
  .chart { --names: 6rem; margin-inline-start: 3.25rem; font-size: 0.75rem }
}
