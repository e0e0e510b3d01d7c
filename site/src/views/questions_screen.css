main { outline: none; overflow-wrap: anywhere; }
.known-words button { max-width: 100%; white-space: normal; }
.questions { display: grid; grid-template-columns: minmax(0, 1fr); gap: 1rem; margin: 0; padding: 0; }
