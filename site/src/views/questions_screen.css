main { outline: none; overflow-wrap: anywhere; }
.known-words button { max-width: 100%; white-space: normal; }
