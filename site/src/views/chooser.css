.option { display: grid; gap: 0.15rem; max-width: min(22rem, 72vw); padding-block: 0.2rem; white-space: normal; }
small { color: var(--muted-foreground); }
