.group { --gap: 0.6rem; margin-top: 0.75rem }
h3 { font: 600 0.95rem var(--font-sans) }
ul { margin: 0; padding: 0; list-style: none }
ul.row { --gap: 0.5rem }
li { margin: 0 }

.slip {
  padding: 0.35rem 0.8rem;
  border: 1px solid var(--border);
  border-radius: 3px;
  background: var(--card);
  font: 1.05rem var(--font-heading);
  overflow-wrap: anywhere;
}

.misses .slip { border-style: dashed; background: none; color: var(--muted-foreground) }
