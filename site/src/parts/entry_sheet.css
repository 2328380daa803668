.entry { display: grid; grid-template-columns: minmax(0, 1fr) 19rem; gap: 1.5rem; align-items: start; margin-bottom: 1rem; scroll-margin-top: 1rem; }
p { margin: 0; }

.paper {
  --laurel-height: 4.5rem;
  display: grid;
  grid-template-columns: minmax(0, 1fr);
  gap: 1rem;
  padding: 1.5rem 1.75rem;
  border: 1px solid var(--border);
  border-top: 4px solid var(--primary);
  border-radius: 3px;
  background: var(--card);
  box-shadow: 0 6px 18px -10px #3b1c0c50;
}
.unprepared .paper { border: 1px dashed var(--input); background: none; box-shadow: none; }

header { display: flex; flex-wrap: wrap; gap: 0.75rem; align-items: center; justify-content: space-between; }
h3 { margin: 0; font-size: 1.7rem; }
.claim { width: min-content; overflow-wrap: normal; font: 700 0.9rem/1.15 var(--font-heading); letter-spacing: 0.06em; text-transform: uppercase; }

dl { display: grid; grid-template-columns: auto minmax(0, 1fr); gap: 0.25rem 1.25rem; margin: 0; padding-top: 1rem; border-top: 1px solid var(--border); }
dt { color: var(--muted-foreground); font-size: inherit; font-weight: 400; }
dt, dd { margin: 0; }
.declaration { padding-left: 1rem; border-left: 3px solid var(--gold-bright); font: italic 1.1rem/1.45 var(--font-heading); }
.why-not:empty { display: none; }

.notes { display: grid; gap: 0.6rem; padding-top: 0.25rem; }
.ladder { display: grid; gap: 0.5rem; margin: 0 0 0.4rem; padding: 0; list-style: none; }
.ladder strong { font-weight: 600; }
.fallback { font-size: 0.9rem; }
.ladder small { display: block; }

@media (max-width: 820px) {
  .entry { grid-template-columns: minmax(0, 1fr); gap: 0.75rem; margin-bottom: 2rem; }
  .paper { padding: 1.1rem; }
  dl { column-gap: 0.75rem; font-size: 0.9rem; }
}

@media print {
  .entry { display: block; }
  .entry:not(.unprepared) ~ .entry { break-before: page; }
  .entry.unprepared, .notes { display: none; }
  .paper { box-shadow: none; }
}
