.passage {
  margin: 0;
  padding: 1.4rem var(--inset);
  font: clamp(1.12rem, 2.2vw, 1.4rem) / 2.05 var(--font-heading);
  overflow-wrap: anywhere;
  white-space: pre;
  outline: none;
}

/* A line may break within the words, but not between a button and the full stop after it. */
.words { white-space: pre-wrap; }

/* Each layer shows one more of five stacked underlines, so a definition's line runs on unbroken
   beneath the definitions that are unfolded inside it. */
.inner {
  padding-block: 0.14em calc(0.08em + var(--lines) * 2px);
  background:
    linear-gradient(#e0a526 0 2px, #e2764a 0 4px, #3fa08b 0 6px, #5b8fd9 0 8px, #c467a8 0 10px) bottom /
      100% calc(var(--lines) * 2px) no-repeat,
    color-mix(in srgb, var(--ink) 15%, var(--card));
  font-size: 0.88em;
}

.ends-layer { padding-inline-end: 0.3em; border-start-end-radius: 0.4em; }

.inner:has(> .unfolded) {
  padding-inline: 0.2em 0.35em;
  border-start-start-radius: 0.4em;
  white-space: pre-wrap;
}

.passage :global(.note-label) { margin-inline: 0.35em 0; }

.passage :global(.term) {
  display: inline;
  min-height: 0;
  padding: 0;
  border: 0;
  border-radius: 0.2em;
  background: none;
  box-shadow: none;
  color: var(--jargon);
  font: inherit;
  line-height: 1.25;
  text-decoration: underline dotted 2px;
  text-underline-offset: 0.2em;
  white-space: pre-wrap;
  cursor: pointer;
}

.passage :global(.term:hover) { background: color-mix(in srgb, currentColor 12%, transparent); }
.passage :global(.term svg) { display: inline; width: 0.72em; height: 0.72em; margin-inline-start: 0.15em; vertical-align: baseline; }
.passage :global(.term.choosable) { color: var(--choice); }
.passage :global(.term.gap) { color: var(--gap-ink); text-decoration: underline wavy 1px; }
.passage :global(.term.ordinary) { color: inherit; text-decoration: underline dotted 1px var(--muted-foreground); }
.passage a.term.known { color: inherit; text-decoration: underline 1px var(--known); }
.passage button.term.repeat { color: inherit; text-decoration-thickness: 1px; }
.passage button.term.circle { color: var(--circle); }
.passage a.term.circle { color: var(--circle); text-decoration: none; }

.passage button.term.unfolded {
  padding: 0.12em 0.45em;
  border-radius: 0.35em;
  background: color-mix(in srgb, var(--ink) 48%, var(--card));
  color: var(--foreground);
  font: 600 0.68em / 1.35 var(--font-sans);
  text-decoration: none;
  vertical-align: 0.14em;
}

@media (prefers-reduced-motion: no-preference) {
  .inner { animation: unfold 280ms ease-out; }
}

@keyframes unfold {
  from { opacity: 0; letter-spacing: -0.3em; }
}
