.read-screen { display: flex; align-items: start; }

aside {
  position: sticky;
  top: var(--look-bars);
  flex: 0 0 17.5rem;
  height: calc(100dvh - var(--look-bars));
  padding: 1.25rem 1.25rem 0;
  border-inline-end: 1px solid var(--border);
}

main { flex: 1; }
.entry { display: grid; grid-template-columns: minmax(0, 1fr); gap: inherit; outline: none; }
header { display: grid; gap: 0.5rem; }
header p { margin: 0; }
.aliases { color: var(--muted-foreground); font: italic 1.35rem var(--font-heading); }
.trail { display: flex; flex-wrap: wrap; align-items: center; gap: 0.3rem; color: var(--muted-foreground); }

.welcome {
  display: flex;
  flex-wrap: wrap;
  justify-content: space-between;
  gap: 0.25rem 1rem;
  margin: 0;
  padding: 0.6rem 1rem;
  border-radius: 0.7rem;
  background: color-mix(in srgb, #e0a526 17%, transparent);
}
