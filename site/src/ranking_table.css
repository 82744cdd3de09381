.name-cell { display: flex; align-items: center; justify-content: space-between; gap: 0.3rem }
.name { display: grid }
.ruled-out .note-name { text-decoration: line-through }
.ruling { font-size: 0.875rem; overflow-wrap: anywhere }
.score { display: inline-flex; align-items: center; gap: 0.5rem }
.score strong { min-width: 2ch }
.track { width: 5rem; height: 0.5rem; overflow: hidden; border-radius: 1rem; background: var(--muted) }
.fill { display: block; height: 100%; background: var(--primary-text) }

/* All five columns have to fit on a phone, since the last one is the score. */
@media (max-width: 40rem) {
  .ranking :global(th), .ranking :global(td) { min-width: 0; padding-inline: 0.3rem }
  .score strong { min-width: 0 }
  .name-cell { flex-direction: column; align-items: start }
}
