.effects { display: grid; gap: 0.5rem; margin: 0; padding: 0; list-style: none; }
li { display: grid; grid-template-columns: auto minmax(0, 1fr); gap: 0.55rem; }
strong { font-weight: 600; }
small { display: block; color: var(--muted-foreground); }
