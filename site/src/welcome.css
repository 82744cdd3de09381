main { display: grid; gap: 2rem 4rem; max-width: 68rem; margin-inline: auto; padding: 2rem 1.25rem }
h1 { font-size: clamp(2rem, 5vw, 3.4rem); line-height: 1.1 }
hgroup p { max-width: 30rem; margin-top: 0.75rem; font-size: 1.15rem }

@media (min-width: 60rem) {
  main { grid-template-columns: 1fr 22rem; align-content: center; align-items: start; min-height: 92dvh }
  hgroup { align-self: end }
  .entrance { grid-area: 1 / 2 / 3; align-self: center }
}
