.notice { display: grid; justify-items: center; gap: 0.9rem; padding: 2.5rem 1.5rem; text-align: center }
.notice :global(p) { max-width: 30rem; color: var(--muted-foreground) }
.note { width: 6.5rem; margin-bottom: 0.5rem; rotate: -4deg }
.note :global(svg) { width: 2.5rem; height: 2.5rem }
