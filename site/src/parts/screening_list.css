section { outline: none; }
.screening { display: grid; grid-template-columns: minmax(0, 1fr) auto auto; align-items: start; padding: 0.9rem 0.6rem 0.9rem 1.1rem; }
h3 { display: inline; margin-right: 0.5rem; }
.screening p { margin: 0.15rem 0 0; }
.details { color: var(--muted-foreground); font-size: 0.9rem; }
