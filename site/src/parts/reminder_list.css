.reminders { padding: 0.9rem 1.1rem; border-radius: var(--radius); background: var(--destructive-soft); }
ul { display: grid; gap: 0.3rem; margin: 0.4rem 0 0; padding-inline-start: 1.1rem; }
