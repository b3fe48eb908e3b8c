.class-cards {
  display: grid;
  grid-template-columns: repeat(auto-fill, minmax(min(100%, 19rem), 1fr));
  gap: 1rem;
}

/* The title's link covers the whole card. */
.class-card { position: relative }
.class-card:hover { border-color: var(--ring) }
.class-card h2 a { color: inherit; text-decoration: none }
.class-card h2 a::after { content: ""; position: absolute; inset: 0 }

.join-card { border-style: dashed; background: none }
.code-field { flex: 1 1 8rem }
.code-field input { width: 100% }
