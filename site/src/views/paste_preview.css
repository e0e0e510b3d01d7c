.skipped { overflow-wrap: anywhere; }
.skipped ul { margin: 0.3rem 0 0; }
.columns { --column-width: 16rem; --gap: 1rem; }
.columns pre { margin: 0; }
.columns p { margin: 0.5rem 0 0; color: var(--muted-foreground); }
.preview :global(td.definition) { min-width: min(16rem, 40vw); white-space: normal; overflow-wrap: anywhere; }
