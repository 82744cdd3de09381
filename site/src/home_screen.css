.contests {
  display: grid;
  grid-template-columns: repeat(auto-fill, minmax(min(19rem, 100%), 1fr));
  gap: 1rem;
  padding: 0;
}

.contest { position: relative; display: grid; grid-template-rows: auto 1fr auto; gap: 0.3rem; margin: 0 }
.contest:hover { border-color: var(--primary-text) }
.contest h2 { font: 600 1.35rem/1.25 var(--font-heading) }
.contest a { color: inherit; text-decoration: none }
.contest a::after { content: ""; position: absolute; inset: 0 }
.badge { justify-self: start; margin-top: 0.9rem }
.badge.due { background: var(--paper); color: var(--paper-ink) }
