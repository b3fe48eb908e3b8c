.invitation {
  display: flex;
  align-items: center;
  justify-content: space-between;
  padding: 0.75rem 1rem;
  border-radius: var(--radius);
  background: var(--selected);
}

.code { display: block; font: 600 1.5rem ui-monospace, monospace; letter-spacing: 0.08em }
.trainee { flex: 1 1 0; min-width: 0 }

/* Two addresses may differ only at the end, so none is cut short. */
.email { white-space: normal; overflow-wrap: anywhere }
