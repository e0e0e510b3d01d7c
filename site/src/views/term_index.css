.index { display: flex; flex-direction: column; gap: 0.6rem; height: 100%; min-height: 0; }
ul { flex: 1; min-height: 0; margin: 0 -0.5rem; padding: 0; overflow-y: auto; list-style: none; }

li a {
  display: flex;
  align-items: center;
  gap: 0.5rem;
  padding: 0.4rem 0.5rem;
  border-radius: var(--radius);
  color: inherit;
  text-decoration: none;
  outline-offset: -2px;
}

li a:hover { background: var(--muted); }
li a[aria-current] { background: var(--card); box-shadow: inset 0 0 0 1px var(--border); font-weight: 600; }
li small { color: var(--muted-foreground); font-size: 0.72rem; font-weight: 400; }
.index-term { flex: 1; min-width: 0; overflow-wrap: anywhere; }
.tick { color: var(--known); }
.tick :global(svg) { display: inline; margin-inline-start: 0.3rem; vertical-align: -0.15em; }
.segmented { width: 100%; }
.segmented button { flex: 1 1 auto; }
