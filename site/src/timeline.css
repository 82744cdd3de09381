ol { display: grid; grid-template-columns: repeat(4, 1fr); gap: 0.5rem; padding: 0 0 1rem; list-style: none }

li {
  display: grid;
  align-content: start;
  margin: 0;
  padding-top: 0.5rem;
  border-top: 5px solid var(--border);
  color: var(--muted-foreground);
}

li.past { border-color: var(--paper-edge) }
li[aria-current] { border-color: var(--primary-text); color: var(--foreground) }
