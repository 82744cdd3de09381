.winners { display: grid; justify-items: center; gap: 1.4rem; padding: 2rem 1rem; text-align: center }
.winners ul { display: flex; flex-wrap: wrap; justify-content: center; gap: 1.2rem; margin: 0; padding: 0 }
.note { min-width: 11rem; margin: 0; padding-inline: 1.5rem; rotate: -2deg }
.note:nth-child(even) { rotate: 1.5deg }
.note-name { font-size: 1.5rem }
.note:only-child { min-width: 16rem; min-height: 10rem }
.note:only-child .note-name { font-size: clamp(1.8rem, 5vw, 2.6rem) }
