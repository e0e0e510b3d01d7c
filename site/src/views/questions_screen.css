main { outline: none; overflow-wrap: anywhere; }
.known-words button { max-width: 100%; white-space: normal; }
.questions { display: grid; grid-template-columns: minmax(0, 1fr); gap: 1rem; margin: 0; padding: 0; }
.type-in { display: flex; flex: 1 1 20rem; flex-direction: row; gap: 0.5rem; min-width: 0; max-width: none; }
.type-in input { flex: 1; min-width: 0; }
.type-in button { flex: none; }
