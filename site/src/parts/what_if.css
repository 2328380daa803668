.what-if { display: grid; grid-template-columns: minmax(0, 1fr) 20rem; gap: 1rem; align-items: start; }

.side { display: grid; grid-template-columns: minmax(0, 1fr); gap: 1rem; }
.outcome { background: var(--gold-soft); }
.outcome, .next-choice {
  display: grid;
  gap: 0.6rem;
  justify-items: start;
  padding: 1rem;
  border-radius: var(--radius);
  font-size: 0.92rem;
}
h3, p { margin: 0; }

@media (max-width: 1000px) {
  .what-if { grid-template-columns: minmax(0, 1fr); }
}
