.name { display: grid }
.score { display: inline-flex; align-items: center; gap: 0.5rem }
.score strong { min-width: 2ch }
.track { width: 5rem; height: 0.5rem; overflow: hidden; border-radius: 1rem; background: var(--muted) }
.fill { display: block; height: 100%; background: var(--primary-text) }
