.ring { width: 100%; max-width: 30rem; margin-inline: auto; }
.shaft { fill: none; stroke: var(--circle); stroke-width: 1.75; }
.head { fill: var(--circle); }
circle { fill: var(--card); stroke: var(--foreground); stroke-width: 2; }
circle.known { fill: var(--known); stroke: var(--known); }
text { fill: var(--foreground); font: 600 14px var(--font-heading); dominant-baseline: central; }
