.what-if { display: grid; grid-template-columns: minmax(0, 1fr) 20rem; gap: 1rem; align-items: start; }

.outcome {
  position: sticky;
  top: 1rem;
  display: grid;
  gap: 0.7rem;
  justify-items: start;
  padding: 1rem;
  border-radius: var(--radius);
  background: var(--gold-soft);
  font-size: 0.92rem;
}
.outcome p { margin: 0; }

@media (max-width: 1000px) {
  .what-if { grid-template-columns: minmax(0, 1fr); }
}
