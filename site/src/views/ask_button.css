.ask-button { flex: none; outline: none; }
