.terms-used {
  display: grid;
  grid-template-columns: repeat(auto-fill, minmax(min(17rem, 100%), 1fr));
  gap: 0.75rem;
  margin: 0;
  padding: 0;
}

li {
  display: flex;
  flex-direction: column;
  gap: 0.4rem;
  margin: 0;
  padding: 0.8rem 0.9rem;
  border: 1px solid var(--border);
  border-radius: 0.7rem;
  overflow-wrap: anywhere;
}

header, footer { display: flex; align-items: center; justify-content: space-between; gap: 0.5rem; }
header > :first-child { font: 600 1.1rem var(--font-heading); }
p { flex: 1; margin: 0; }
small { color: var(--muted-foreground); font-size: 0.75rem; }
.known-box { flex: none; font-size: 0.8rem; }
li.known { border-color: transparent; background: color-mix(in srgb, var(--known) 9%, transparent); }
li.undecided { border: 1px dashed var(--choice); }
li.undecided header > span { color: var(--choice); }
