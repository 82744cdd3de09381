/* A ruled pad, whose lines scroll with the text. */
textarea {
  min-height: 15.5rem;
  padding: 0 1.2rem;
  background: linear-gradient(transparent 2.14rem, var(--paper-edge) 0) 0 0 / 100% 2.2rem local, #fef3c7;
  color: var(--paper-ink);
  caret-color: var(--paper-ink);
  font: 1.2rem/2.2rem var(--font-heading);
}
