.contest-body { display: grid; grid-template-columns: minmax(0, 1fr); gap: 2rem; align-items: start }
hgroup > p:first-child { margin-bottom: 0.5rem }
aside :global(h2) { font-size: 1.05rem }
.step :global(h2) { font-size: 1.4rem }

@media (min-width: 60rem) {
  .contest-body { grid-template-columns: minmax(0, 1fr) 19rem }
}
