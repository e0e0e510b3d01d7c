.circle-cards {
  display: grid;
  grid-template-columns: repeat(auto-fill, minmax(min(24rem, 100%), 1fr));
  gap: 1rem;
  margin-top: 0.9rem;
}

article {
  display: flex;
  flex-direction: column;
  gap: 0.5rem;
  padding: 1rem 1.25rem;
  border: 1px solid var(--border);
  border-radius: 0.9rem;
  background: var(--card);
  overflow-wrap: anywhere;
}

article p { margin: 0; }
.member-row { display: flex; align-items: start; justify-content: space-between; gap: 0.75rem; }
.member a { margin-inline-end: 0.2rem; font: 600 1.05rem var(--font-heading); }
article .ways-out { margin-top: auto; padding-top: 0.5rem; border-top: 1px dashed var(--border); }

.circle-notice { display: flex; align-items: center; gap: 0.6rem; margin: 0; color: var(--circle); font-size: 0.9rem; }
.circle-notice :global(svg) { flex: none; }
