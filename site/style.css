@import "stet/look";

@palette { color: #b4441f; gray: warm }

:root {
  --font-heading: "Iowan Old Style", "Palatino Linotype", Charter, Georgia, "Liberation Serif", serif;
  --font-size: 15px;
  --background: light-dark(#faf6ef, #191613);
  --card: light-dark(#fffefb, #23201c);
  --branch: light-dark(#d3c8b6, #524a40);

  /* A term has the same color for its state wherever it's drawn. */
  --jargon: var(--primary-text);
  --known: light-dark(#2c7146, #7fcf9b);
  --choice: light-dark(#1d5fb0, #8ebcf7);
  --circle: light-dark(#7a43b6, #c9a5f2);
  --gap-ink: light-dark(#b01f6b, #f59ac6);
  --note-ink: light-dark(#0d6b72, #74d0d6);
}

.shell > header { padding-inline: 1.25rem; }
.shell > header .badge { background: var(--circle); color: var(--background); }
.shell > header .count-questions { background: var(--gap-ink); }
.brand { font: 600 1.2rem var(--font-heading); }
h1 { margin: 0; font-size: clamp(1.9rem, 4vw, 2.6rem); font-weight: 600; overflow-wrap: anywhere; }
h2 { margin: 0; font: 600 1.3rem var(--font-heading); }

.screen {
  display: grid;
  grid-template-columns: minmax(0, 1fr);
  align-content: start;
  gap: 1.4rem;
  width: 100%;
  min-width: 0;
  max-width: 66rem;
  margin-inline: auto;
  padding: 1.5rem clamp(1rem, 3.5vw, 2.75rem) 4rem;
}

/* These menus open from inside a passage, whose type they would otherwise inherit. */
.chooser { font: 0.93rem / 1.4 var(--font-sans); white-space: normal; }
.chooser .ask { margin: 0; padding: 0.4rem 0.6rem; color: var(--muted-foreground); }

/* A layer of unfolding has the same color in the text and on the map. */
.layer-1 { --lines: 1; --ink: #e0a526; }
.layer-2 { --lines: 2; --ink: #e2764a; }
.layer-3 { --lines: 3; --ink: #3fa08b; }
.layer-4 { --lines: 4; --ink: #5b8fd9; }
.layer-5 { --lines: 5; --ink: #c467a8; }
