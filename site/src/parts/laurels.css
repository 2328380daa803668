.laurels { display: flex; align-items: center; justify-content: center; color: var(--gold); }
svg { flex: none; height: var(--laurel-height, 5.5rem); overflow: visible; fill: currentColor; }
svg:last-child { transform: scaleX(-1); }
.honour { display: grid; gap: 0.15rem; margin-inline: -0.3rem; text-align: center; }
