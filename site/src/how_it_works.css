.notes { grid-template-columns: 1fr 1fr; width: 100%; max-width: 52rem; margin: 1.5rem auto 0 }
.note { align-content: start; margin: 0; rotate: -1.5deg }
.note:nth-child(even) { rotate: 1deg }
.note :global(svg) { width: 1.5rem; height: 1.5rem }

@media (min-width: 40rem) {
  .notes { grid-template-columns: repeat(4, 1fr) }
}
