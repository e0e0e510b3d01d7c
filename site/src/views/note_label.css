.note-label {
  display: inline-block;
  margin-inline-end: 0.4em;
  padding: 0 0.45em;
  border: 1px solid;
  border-radius: 1em;
  color: var(--note-ink);
  font: 600 0.72rem / 1.5 var(--font-sans);
  white-space: nowrap;
  vertical-align: 0.1em;

  /* Text that she selects and copies has no label. */
  user-select: none;
}

.note-label :global(svg) { display: inline; width: 0.9em; height: 0.9em; margin-inline-end: 0.3em; vertical-align: -0.1em; }
