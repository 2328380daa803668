.groups { display: grid; grid-template-columns: minmax(0, 1fr); gap: 0.85rem; }
.groups:empty { display: none; }
summary b { font: 600 1.15rem var(--font-heading); }
.count { margin-inline: 0.35rem; color: var(--muted-foreground); font-weight: 400; }

.conflicts { display: grid; gap: 0.75rem; margin: 0; padding: 0; list-style: none; }

.conflict {
  --tone: var(--warning);
  display: grid;
  grid-template-columns: 1fr 9rem 1fr;
  gap: 0.6rem 1.25rem;
  align-items: center;
  padding: 0.9rem 1.1rem;
  border: 1px solid var(--border);
  border-radius: var(--radius);
  background: var(--card);
}
.conflict.settled { --tone: var(--destructive); }

.party { display: flex; flex-wrap: wrap; gap: 0 0.5rem; align-items: center; min-width: 0; }
.party strong { font: 600 1.1rem var(--font-heading); }
.party small { flex-basis: 100%; color: var(--muted-foreground); }

/* The verb sits on an arrow from the earlier event to the later. */
.verb {
  position: relative;
  padding-bottom: 0.25rem;
  border-bottom: 1.5px dashed;
  color: var(--tone);
  font-size: 0.85rem;
  font-weight: 600;
  line-height: 1.2;
  text-align: center;
}
.settled .verb { border-bottom-style: solid; }
.verb::after {
  content: "";
  position: absolute;
  right: -6px;
  bottom: -5.5px;
  border: 5px solid transparent;
  border-right: 0;
  border-left: 8px solid;
}

.rule { grid-column: 1 / -1; margin: 0; padding-top: 0.6rem; border-top: 1px solid var(--border); }
.rule b {
  margin-right: 0.4rem;
  color: var(--muted-foreground);
  font-size: 0.7rem;
  letter-spacing: 0.1em;
  text-transform: uppercase;
}

.remedies { display: flex; flex-wrap: wrap; grid-column: 1 / -1; gap: 0.5rem; }

@media (max-width: 640px) {
  .conflict { grid-template-columns: 1fr; }
  .verb { justify-self: start; padding-right: 0.75rem; }
}
