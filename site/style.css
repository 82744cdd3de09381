@import "stet/look";

@palette { color: #b45309; gray: warm; buttons: ink }

:root {
  --font-heading: "Iowan Old Style", "Palatino Linotype", Palatino, Georgia, serif;
  --paper: #fde68a;
  --paper-edge: #f6cf4d;
  --paper-ink: #3b2a06;
}

h1 { font-size: clamp(1.6rem, 4vw, 2.2rem) }
h1, h2, .description { overflow-wrap: anywhere }
.description { max-width: 44rem; white-space: pre-line }
.description:empty { display: none }
.brand { font-family: var(--font-heading); white-space: nowrap }
.brand > svg { background: var(--paper-edge); color: var(--paper-ink) }
main.narrow > form { max-width: none }

/* Every name is on the same sticky note, so that none is easier to remember than another. */
.notes {
  display: grid;
  grid-template-columns: repeat(auto-fill, minmax(8.5rem, 1fr));
  gap: 0.9rem;
  margin: 0;
  padding: 0;
  list-style: none;
}

.note {
  position: relative;
  display: grid;
  place-content: center;
  justify-items: center;
  gap: 0.4rem;
  min-height: 6.5rem;
  padding: 1.6rem 0.7rem;
  border-radius: 2px 2px 1.4rem 2px / 2px 2px 0.5rem 2px;
  background: linear-gradient(var(--paper-edge), var(--paper) 1.1rem);
  box-shadow: 0 6px 8px -5px rgb(0 0 0 / 0.35);
  color: var(--paper-ink);
  text-align: center;
}

.note.unused { border: 1.5px dashed var(--input); background: none; box-shadow: none }
.note-name { font: 600 1.1rem/1.2 var(--font-heading); overflow-wrap: anywhere }
.note-corner { position: absolute; inset-block-start: 0.45rem; inset-inline-end: 0.45rem }

.sign-in { width: 100%; max-width: 24rem; margin-inline: auto }
.signed-out { visibility: hidden }
.sign-in-again { width: 26rem; border: 0; background: none; box-shadow: none }
.sign-in-again[open] { display: grid; gap: 1rem }
.sign-in-again > .row { order: -1 }
.sign-in-again::backdrop { background: var(--background) }
fieldset[name=code] { display: contents }
