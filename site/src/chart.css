figure { margin: 0 0 1rem }
figcaption { margin-top: 0.5rem; font-size: 0.875rem }
svg { display: block; width: 100%; height: auto }

.frame { fill: var(--card); stroke: var(--border) }
line { stroke: var(--border); stroke-dasharray: 2 4 }
circle { fill: var(--paper-edge); stroke: var(--primary-text) }
.winner circle { fill: var(--primary-text); stroke: var(--card) }
.pointer { stroke: var(--foreground); stroke-width: 1.5; stroke-dasharray: none; pointer-events: none }

text { fill: var(--muted-foreground); font-size: 12px; dominant-baseline: central }
.axis { font-weight: 600; text-anchor: middle }
.corner { font-size: 11px; font-style: italic }
.label { fill: var(--foreground); font: 13px var(--font-heading); text-anchor: middle; white-space: pre }
.label { clip-path: inset(-1px) } /* A pile of accents would reach out of its line. */
.winner .label { font-weight: 700 }
