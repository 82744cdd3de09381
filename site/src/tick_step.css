h2:focus { outline: none }
label.note { grid-template-columns: auto; cursor: pointer }
label.note:has(:checked) { outline: 3px solid var(--primary-text); outline-offset: 1px }
