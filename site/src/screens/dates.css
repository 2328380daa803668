.dates { width: min(54rem, 100%); margin-inline: auto; }
.heading label { padding-block: 0.35rem; }
ol { margin: 0.5rem 0 0; padding: 0; list-style: none; }

.item { position: relative; display: grid; grid-template-columns: 6.5rem 2rem minmax(0, 1fr); gap: 1rem; margin: 0; padding-bottom: 1rem; }
.item[data-topic="choice"] { --tone: var(--warning); }
.item[data-topic="blind_choice"] { --tone: var(--primary-text); }

.when { display: grid; align-content: start; padding-top: 0.2rem; line-height: 1.3; text-align: right; }
.when time { font-weight: 600; }
.when small, .note { color: var(--muted-foreground); }

.marker {
  display: grid;
  place-items: center;
  height: 2rem;
  border: 1px solid var(--border);
  border-radius: 50%;
  background: var(--card);
  color: var(--muted-foreground);
}
.choice .marker { border: 0; background: var(--tone); color: var(--background); }

/* This is the thread from one marker to the next. */
.item:not(:last-child) .marker::after { content: ""; position: absolute; top: 2rem; bottom: 0; border-left: 1px solid var(--border); }

.what { padding-top: 0.2rem; }
.what strong { font-weight: 600; }
.what p { margin: 0; }
.choice .what { padding: 0.8rem 1rem; border: 1px solid var(--tone); border-radius: var(--radius); background: var(--card); }
.choice .eyebrow { color: var(--tone); }
.choice strong { font: 600 1.25rem/1.5 var(--font-heading); }
.choice .note { color: inherit; }

@media (max-width: 640px) {
  .item { grid-template-columns: 2rem minmax(0, 1fr); gap: 0.2rem 0.75rem; }
  .marker { grid-area: 1 / 1 / 3; }
  .when { display: flex; gap: 0.6rem; align-items: baseline; }
}
