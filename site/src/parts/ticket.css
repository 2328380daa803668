.ticket {
  --gold: #f0cd82;
  display: grid;
  grid-template-columns: 1fr 19rem;
  border-radius: 14px;
  background: linear-gradient(115deg, #701722, #470d17);
  color: #fff6e9;
}

.billing { display: grid; gap: 0.35rem; align-content: center; min-width: 0; padding: 1.5rem 2rem; }
.billing p { margin: 0; }
.eyebrow { color: var(--gold); }
h1 { margin: 0; font-size: clamp(1.9rem, 5vw, 2.7rem); font-style: italic; line-height: 1.1; }
.credits { color: #ecc9c0; }
.billing .summary { margin-top: 0.5rem; font-size: 1.05rem; }

.stub {
  --laurel-height: 7rem;
  position: relative;
  display: grid;
  place-items: center;
  padding: 1rem 1.5rem;
  border-left: 2px dashed #ffffff45;
}
.stub.spent { --gold: #cdb0ab; }
.stub strong { font: 700 1.3rem/1.1 var(--font-heading); letter-spacing: 0.06em; text-transform: uppercase; }
.spent strong { text-decoration: line-through; }
.tally { color: #fff6e9; font-size: 0.85rem; line-height: 1.25; text-wrap: balance; }

/* These are the two notches at the ends of the perforation. */
.stub::before, .stub::after {
  content: "";
  position: absolute;
  left: -13px;
  width: 24px;
  height: 24px;
  border-radius: 50%;
  background: var(--background);
}
.stub::before { top: -12px; }
.stub::after { bottom: -12px; }

@media (max-width: 720px) {
  .ticket { grid-template-columns: 1fr; }
  .billing { padding: 1.25rem; }
  .stub { --laurel-height: 5rem; border-top: 2px dashed #ffffff45; border-left: 0; }
  .stub::before { top: -13px; left: -12px; }
  .stub::after { inset: -13px -12px auto auto; }
}
