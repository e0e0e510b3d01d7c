.question-card {
  display: grid;
  grid-template-columns: minmax(0, 1fr);
  gap: 0.6rem;
  margin: 0;
  padding: 1rem 1.25rem;
  border: 1px solid var(--border);
  border-radius: 0.9rem;
  outline: none;
  background: var(--card);
}

header { display: flex; align-items: center; gap: 0.6rem; }
header button { flex: none; margin-inline-start: auto; }
p { margin: 0; }
.context { color: var(--muted-foreground); }
.note { font: 1.1rem var(--font-heading); white-space: pre-wrap; }
form { display: grid; gap: 0.6rem; max-width: none; }
textarea { min-height: 2.5rem; max-height: 14rem; }
select { width: auto; max-width: 100%; }
