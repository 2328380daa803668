.festival {
  --tone: var(--gold);
  --wash: var(--gold-soft);
  display: grid;
  grid-row: span 4;
  grid-template-rows: subgrid;
  grid-template-columns: minmax(0, 1fr);
  gap: 0.75rem;
  padding: 1rem 1.1rem 0.8rem;
}
.festival.chosen { box-shadow: 0 0 0 2px var(--gold-bright); border-color: transparent; }
.festival:is([data-verdict="ruled_out"], [data-verdict="would_spoil"]) { --tone: var(--destructive); --wash: var(--destructive-soft); }
.festival:is([data-verdict="ineligible"], [data-verdict="over"]) { --tone: var(--muted-foreground); --wash: var(--secondary); }
.festival:is([data-verdict="confirmed"], [data-verdict="clear"]) { --tone: var(--success); --wash: var(--success-soft); }

header { display: block; margin: 0; }
h3 { font-size: 1.4rem; }
header p { margin: 0.1rem 0 0; color: var(--muted-foreground); font-size: 0.9rem; }

.terms { display: grid; grid-template-columns: auto 1fr; gap: 0.25rem 0.8rem; align-content: start; margin: 0; font-size: 0.9rem; }
dt { color: var(--muted-foreground); font-size: inherit; font-weight: 400; }
dt, dd { margin: 0; }

.exceptions { margin-top: 0.6rem; padding-top: 0.6rem; border-top: 1px solid var(--border); font-size: 0.9rem; }
.exceptions ul { display: grid; gap: 0.3rem; margin: 0.3rem 0 0; padding: 0; list-style: none; }
.exceptions li { display: grid; grid-template-columns: minmax(0, 1fr) auto; gap: 0.5rem; align-items: center; }
.exceptions small { display: block; color: var(--muted-foreground); }

.standing { display: flex; flex-direction: column; gap: 0.5rem; }
.verdict { flex: 1; padding: 0.6rem 0.8rem; border-radius: var(--radius); background: var(--wash); font-size: 0.9rem; }
.verdict strong { color: var(--tone); font: 700 1.05rem var(--font-heading); }
.verdict p { margin: 0.15rem 0 0; }
.question { font-weight: 600; }

footer { display: flex; gap: 0; align-items: center; min-height: 2rem; margin: 0; }
footer > :first-child { margin-inline-end: auto; }
