@import "stet/look";

/* The red of a cinema's curtain, on programme paper. */
@palette { color: #9b1f2e; gray: warm }

:root {
  --background: light-dark(#faf6ef, #171312);
  --gold: light-dark(#87620f, #e3bd6d);
  --gold-bright: #d09b2c;
  --gold-soft: light-dark(#f5ead0, #2b2314);
  --font-heading: "Iowan Old Style", "Palatino Linotype", Palatino, Georgia, "Liberation Serif", serif;
  --font-size: 15px;
  --radius: 8px;
  --page-margin: max(1rem, 50vw - 37rem);
}

.app { overflow-wrap: break-word; }

.masthead {
  display: flex;
  gap: 0 2rem;
  align-items: center;
  min-height: 3.5rem;
  padding-inline: var(--page-margin);
  border-bottom: 1px solid var(--border);
  background: var(--card);
}
.wordmark { display: flex; gap: 0.5rem; align-items: center; font: 700 1.25rem var(--font-heading); white-space: nowrap; }
.wordmark svg { color: var(--primary-text); }

main { padding: 1.25rem var(--page-margin) 4rem; }
main, .screen { display: grid; grid-template-columns: minmax(0, 1fr); gap: 1.75rem; }
main section { display: grid; grid-template-columns: minmax(0, 1fr); gap: 0.85rem; align-content: start; }

h1, h2, h3 { font-family: var(--font-heading); }
h1, h2 { font-size: 1.6rem; }
h3 { font-size: 1.25rem; }
hgroup p { color: var(--muted-foreground); }
details[open] > summary { margin-bottom: 0.75rem; }

.eyebrow { margin: 0; font-size: 0.72rem; font-weight: 600; letter-spacing: 0.14em; text-transform: uppercase; }

/* A list of festivals in a table's cell must not be cut short. */
.wrapping td, .wrapping td * { white-space: normal; }

.masthead [role="tablist"] { align-self: stretch; gap: 1.5rem; border: 0; box-shadow: none; }
.masthead [role="tab"] { height: auto; font-size: 1rem; }
.tools { display: flex; margin-inline-start: auto; }

.example, .unread {
  display: flex;
  flex-wrap: wrap;
  gap: 0.4rem 0.5rem;
  align-items: center;
  margin-bottom: -0.75rem;
  padding: 0.45rem 0.5rem 0.45rem 1rem;
  border-radius: var(--radius);
  background: var(--gold-soft);
}
main > .alert { margin-bottom: -0.75rem; }
.unread { background: var(--destructive-soft); }
.example p, .unread p { flex: 1 1 18rem; margin: 0; }

.two-up { display: grid; grid-template-columns: repeat(auto-fit, minmax(min(26rem, 100%), 1fr)); gap: 2rem; }
.heading { display: flex; flex-wrap: wrap; gap: 0.75rem; align-items: end; }
.heading hgroup { flex: 1 1 20rem; }
.festival-grid { display: grid; grid-template-columns: repeat(auto-fill, minmax(min(20rem, 100%), 1fr)); gap: 1rem; }
.fields { display: grid; grid-template-columns: minmax(0, 1fr); gap: 1rem; }
.pair { display: grid; grid-template-columns: repeat(auto-fit, minmax(10rem, 1fr)); gap: 1rem; align-items: start; }
.fields :is(input:not([type="checkbox"], [type="radio"]), select, textarea) { width: 100%; min-width: 0; max-width: none; }

/* It hangs from the top, so that its fields stay still while the preview grows. */
dialog.editor { width: min(38rem, 100% - 1.5rem); max-width: none; max-height: calc(100dvh - 4rem); margin: 2rem auto auto; }
dialog.editor form { max-width: none; }
dialog.editor h2 { font-size: 1.5rem; }
dialog.editor h3 { padding-top: 1rem; border-top: 1px solid var(--border); }
dialog.editor [role="alert"] { flex: 1 1 14rem; margin: 0; }
.checklist { display: grid; grid-template-columns: repeat(auto-fill, minmax(10.5rem, 1fr)); gap: 0.4rem; }
.preview { display: grid; gap: 0.5rem; padding: 0.85rem 1rem; border-radius: var(--radius); background: var(--gold-soft); }

@media (max-width: 720px) {
  .masthead { flex-wrap: wrap; padding-top: 0.5rem; }
  .masthead [role="tablist"] { order: 1; flex-basis: 100%; justify-content: space-between; gap: 0.25rem; min-height: 2.75rem; }
}

@media print {
  :root { --background: white; }
  .masthead, .example, .screen-only { display: none !important; }
  main, .screen, main section { display: block; padding: 0; }
}
