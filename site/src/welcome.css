.welcome {
  display: grid;
  grid-template-columns: repeat(auto-fit, minmax(min(100%, 20rem), 1fr));
  gap: 3rem;
  align-content: center;
  align-items: center;
  max-width: 60rem;
  min-height: 100dvh;
  margin-inline: auto;
  padding: 2rem 1.25rem;
}

.emblem { width: 3.5rem; height: 3.5rem; color: var(--primary-text) }
h1 { font-size: 2.75rem; line-height: 1.1 }
.lead { font-size: 1.25rem; color: var(--muted-foreground) }
ol { display: grid; gap: 0.5rem; margin: 0; padding-inline-start: 1.25rem }
li::marker { color: var(--primary-text); font-weight: 600 }
