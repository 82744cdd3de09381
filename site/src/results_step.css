.winners { display: grid; justify-items: center; gap: 1.4rem; padding: 2rem 1rem; text-align: center }
.winners ul { display: flex; flex-wrap: wrap; justify-content: center; gap: 1.2rem; margin: 0; padding: 0 }
li { display: grid; grid-template-rows: 1fr auto; justify-items: center; gap: 1.2rem; margin: 0 }
.note { min-width: 11rem; padding-inline: 1.5rem; rotate: -2deg }
li:nth-child(even) .note { rotate: 1.5deg }
.note-name { font-size: 1.5rem }
.support { max-width: 12rem }
li:only-child .note { min-width: 16rem; min-height: 10rem }
li:only-child .note-name { font-size: clamp(1.8rem, 5vw, 2.6rem) }
li:only-child .support { max-width: none }
.winners :global(dialog) { text-align: start }
