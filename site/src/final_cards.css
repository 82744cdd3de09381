.final, .note-name { overflow-wrap: anywhere }
.progress p { margin: 0.2rem 0 0; color: var(--muted-foreground) }
.total { white-space: nowrap }
