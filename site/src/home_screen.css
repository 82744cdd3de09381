.contests {
  display: grid;
  grid-template-columns: repeat(auto-fill, minmax(min(19rem, 100%), 1fr));
  gap: 1rem;
  padding: 0;
}

.contest { position: relative; display: flex; flex-direction: column; gap: 0.3rem; margin: 0 }
.contest:hover { border-color: var(--primary-text) }
.contest h2 { font: 600 1.35rem/1.25 var(--font-heading) }
.contest a { color: inherit; text-decoration: none }
.contest a::after { content: ""; position: absolute; inset: 0 }
.headline { font-weight: 600; overflow-wrap: anywhere }
.contest .muted { flex-grow: 1 }
.badge { align-self: start; margin-top: 0.9rem }
.badge.due { background: var(--paper); color: var(--paper-ink) }
