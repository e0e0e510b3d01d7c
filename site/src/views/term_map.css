ol {
  display: grid;
  grid-auto-columns: max-content;
  margin: 0;
  padding: 0;
  overflow-x: auto;
  --line: 1.5px solid var(--branch);
}

li { position: relative; display: flex; align-items: center; margin: 0; padding-inline-start: 1rem; }
.branch { position: absolute; bottom: calc(50% - 0.5px); left: 0; width: 1rem; border-bottom: var(--line); border-left: var(--line); border-bottom-left-radius: 0.7rem; }
.stem { flex: 1; min-width: 0.8rem; border-bottom: var(--line); }

.node {
  display: inline-flex;
  align-items: center;
  gap: 0.3rem;
  min-height: 0;
  padding: 0.2rem 0.7rem;
  border: var(--line);
  border-radius: 1rem;
  background: var(--card);
  font-size: 0.88rem;
  white-space: nowrap;
  transition: background-color 200ms;
}

button.node:hover { border-color: var(--ink); }
.node[aria-pressed="true"] { border-color: var(--ink); background: color-mix(in srgb, var(--ink) 40%, var(--card)); color: inherit; }
span.node { border-color: currentColor; border-style: dashed; background: none; }
.known { color: var(--known); }
.circle { color: var(--circle); }
.undecided { color: var(--choice); }

.legend { --gap: 1rem; color: var(--muted-foreground); font-size: 0.8rem; }
.legend span { display: inline-flex; align-items: center; gap: 0.3rem; }
