.sheet {
  border: 1px solid var(--border);
  border-radius: 0.9rem;
  background: var(--card);
  box-shadow: 0 12px 30px -22px #5a3a1480;
  --inset: clamp(1rem, 3vw, 2rem);
}

header {
  display: flex;
  flex-wrap: wrap;
  align-items: center;
  gap: 0.6rem 1.25rem;
  padding: 0.8rem var(--inset);
  border-bottom: 1px dashed var(--border);
}

.row { --gap: 0.5rem; }
.outlook { flex: 1 1 16rem; margin: 0; color: var(--muted-foreground); font-size: 0.9rem; }
.byline { margin: 0 0 -1rem; padding: 1rem var(--inset) 0; }

.company-words {
  margin: 0;
  padding: 0.8rem var(--inset);
  border-top: 1px dashed var(--border);
  color: var(--muted-foreground);
  overflow-wrap: anywhere;
}

.beneath {
  display: grid;
  grid-template-columns: minmax(0, 1fr);
  align-items: start;
  gap: 1.75rem;

  /* Otherwise the browser would hold this still, and push the growing text off the top. */
  overflow-anchor: none;
}

@media (max-width: 36rem) {
  .row { --gap: 0.3rem; }
  .row button { padding-inline: 0.55rem; font-size: 0.88rem; }
  .row :global(svg) { display: none; }
}

@media (min-width: 70rem) {
  .beneath { grid-template-columns: minmax(0, 1.3fr) minmax(0, 1fr); }
  .beneath > :global(.map) { position: sticky; top: calc(var(--look-bars) + 1rem); }
}
