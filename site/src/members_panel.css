ul { display: grid; gap: 0.7rem; margin: 0; padding: 0; list-style: none }
li { display: flex; align-items: center; gap: 0.6rem }
li > div { display: grid; flex: 1; line-height: 1.25; overflow-wrap: anywhere }
