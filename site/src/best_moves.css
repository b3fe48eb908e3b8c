.spelled { display: grid; gap: 0.125rem; overflow-wrap: anywhere }
.change { display: inline-block }

dl { display: flex; flex-wrap: wrap; gap: 0.75rem 2rem; margin: 0 }
dt { color: var(--muted-foreground); font-size: 0.8125rem }
dd { margin: 0; overflow-wrap: anywhere }
.words { flex: 1 1 16rem }
