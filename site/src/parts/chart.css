.chart {
  --row: 2.9rem;
  --names: 17.5rem;
  --bar: 1.1rem;
  margin: 0;
  border: 1px solid var(--border);
  border-radius: var(--radius);
  background: var(--card);
}
.plot { position: relative; padding-top: 2rem; }
ol { margin: 0; padding: 0; list-style: none; }

.lane {
  --tone: var(--muted-foreground);
  display: grid;
  grid-template-columns: 3rem calc(var(--names) - 3rem) 1fr;
  height: var(--row);
  border-top: 1px solid color-mix(in srgb, var(--border) 60%, transparent);
}
.lane[data-verdict="clear"], .lane[data-verdict="contested"], .lane[data-verdict="unmarked"], figcaption { --tone: var(--gold); --fill: var(--gold-bright); }
.lane[data-verdict="confirmed"] { --tone: var(--success); }
.lane[data-verdict="ruled_out"], .lane[data-verdict="would_spoil"] { --tone: var(--destructive); }
.lane[data-verdict="ruled_out"] strong { color: var(--muted-foreground); text-decoration: line-through; }

.corner { position: absolute; top: 0; left: 0.8rem; color: var(--muted-foreground); font-size: 0.75rem; line-height: 2rem; }
.control { display: grid; place-items: center end; }
.name { display: grid; align-content: center; padding: 0 0.6rem; line-height: 1.25; }
.name strong, .name small { overflow: hidden; text-overflow: ellipsis; white-space: nowrap; }
.name strong { font-weight: 600; }
.own .name strong { font-weight: 400; }
.name small { color: var(--tone); }

.track { position: relative; }
.track > span { position: absolute; top: 50%; translate: 0 -50%; }
.run { min-width: 6px; height: var(--bar); border-radius: 3px; background: var(--fill, var(--tone)); transition: background 0.25s; }
.answer {
  min-width: 4px;
  height: 0.55rem;
  border-radius: 2px;
  background: repeating-linear-gradient(120deg, var(--input) 0 1.5px, transparent 1.5px 4px);
}
.deadline { width: 0.55rem; height: 0.55rem; border: 1.5px solid var(--muted-foreground); rotate: 45deg; }
.dot { width: 0.8rem; height: 0.8rem; border: 2px solid var(--foreground); border-radius: 50%; background: var(--foreground); }
.track > .dot, .track > .deadline { translate: -50% -50%; }
.idea .dot { background: var(--card); }

.overlay { position: absolute; overflow-x: clip; inset: 2rem 0 0 var(--names); }
.past, .tick { position: absolute; top: -2rem; bottom: 0; color: var(--muted-foreground); font-size: 0.75rem; white-space: nowrap; }
.past { border-right: 1px solid var(--input); background: var(--muted); text-align: center; }
.tick { border-left: 1px solid color-mix(in srgb, var(--border) 60%, transparent); }
.past span, .tick span { line-height: 2rem; padding-inline: 0.3rem; }

/* An arrow is two sides of a box, from the middle of one row to the edge of another's bar. */
.arrow {
  --gap: calc(var(--bar) / 2 + 7px);
  position: absolute;
  top: calc((var(--first-row) + 0.5) * var(--row));
  height: calc(var(--rows) * var(--row) - var(--gap));
  border: 0 dashed;
  border-width: 1.5px 1.5px 0 0;
  border-top-right-radius: 12px;
  color: var(--warning-mark);
}
.arrow::after {
  content: "";
  position: absolute;
  right: -5.5px;
  bottom: -6px;
  border: 5px solid transparent;
  border-top: 8px solid;
  border-bottom: 0;
}
.arrow.up { margin-top: var(--gap); border-width: 0 1.5px 1.5px 0; border-radius: 0 0 12px; }
.arrow.up::after { top: -6px; bottom: auto; rotate: 180deg; }
.arrow.settled, .line.settled { border-style: solid; color: var(--destructive); }

figcaption {
  display: flex;
  flex-wrap: wrap;
  gap: 0.3rem 1.4rem;
  padding: 0.7rem 0.9rem;
  border-top: 1px solid var(--border);
  color: var(--muted-foreground);
  font-size: 0.8rem;
}
figcaption span { display: flex; gap: 0.45rem; align-items: center; }
figcaption :is(.answer, .run, .line) { width: 1.3rem; }
figcaption .run { height: 0.8rem; }
.line { border: 0 dashed; border-top-width: 1.5px; color: var(--warning-mark); }

@media (max-width: 720px) {
  .chart { --names: 12.5rem; font-size: 0.85rem; }
  .past span, .tick:not(:nth-child(3n + 2)) span { display: none; }
}
