@import "stet/look";

@palette { color: #31508f; gray: warm }

:root {
  --radius: 0.7rem;
  --shade: light-dark(#4c6cb3, #6c8ddb);
  --sun: #f7a21b;
  --night: light-dark(#dcd8d0, #3a3835);
  --out: light-dark(#a9dbb0, #3f7d50);
  --danger: light-dark(#c22b1c, #ff8a7a);
}

body { background: light-dark(#f6f2e9, #171615); }
h1, main h2, h3 { margin: 0; }
h2 { font-size: 1.15rem; }
.note { margin: 0; color: var(--muted-foreground); font-size: 0.85rem; }

.page { max-width: 88rem; margin: 0 auto; padding: 0 1rem 2rem; }

.masthead { display: flex; align-items: center; gap: 0.1rem; padding: 0.6rem 0; }
.masthead > svg { flex: none; width: 2.6rem; margin-right: 0.5rem; }
.masthead hgroup { display: flex; flex: 1; flex-wrap: wrap; align-items: baseline; gap: 0 0.9rem; }
.masthead h1 { font-size: 1.5rem; white-space: nowrap; }
.masthead p { margin: 0; color: var(--muted-foreground); }

.unread { margin: 0 0 0.75rem; }

/* The controls stay in view, in a column beside everything else. */
main { display: grid; grid-template-columns: minmax(0, 1fr) 23rem; gap: 0.75rem; align-items: start; }
main > *, .workbench > * { grid-column: 1; }
.workbench { display: contents; }

.sheet { min-width: 0; border: 1px solid var(--border); border-radius: 1rem; background: var(--card); }
section.sheet { display: grid; grid-template-columns: minmax(0, 1fr); align-content: start; gap: 0.6rem; padding: 1rem 1.25rem; }
section.sheet > header { display: flex; flex-wrap: wrap; align-items: center; justify-content: space-between; gap: 0.5rem; }

.viewer { overflow: hidden; }
.findings { display: grid; grid-template-columns: repeat(auto-fit, minmax(min(19rem, 100%), 1fr)); gap: 0.75rem; }

.controls {
  grid-column: 2;
  grid-row: 1 / span 5;
  position: sticky;
  top: 0.75rem;
  max-height: calc(100dvh - 4.75rem);
  overflow-y: auto;
  /* This keeps the focus out from under the row of tabs. */
  scroll-padding-top: 4.5rem;
}

.controls [role="tablist"] { position: sticky; top: 0; z-index: 1; margin: 0; padding: 0.3rem 0.6rem 0; background: var(--card); }
.controls [role="tab"] { flex: 1; justify-content: center; }
.controls [role="tabpanel"] { margin: 0; padding: 0; }

.pair { display: grid; grid-template-columns: repeat(2, minmax(0, 1fr)); gap: 0.6rem 0.9rem; }
.pair label { font-weight: 400; }
.pair select, .pair input[type="number"] { width: 100%; }

@media (max-width: 60rem) {
  .page { padding-inline: 0.5rem; }
  .masthead h1 { font-size: 1.25rem; }
  .masthead p, .tool span { display: none; }
  .tool { padding-inline: 0.6rem; }
  main, .workbench { display: grid; grid-template-columns: minmax(0, 1fr); gap: 0.6rem; }
  section.sheet { padding-inline: 0.9rem; }
  .controls { grid-area: auto / 1; position: static; max-height: none; }
}

/* Where there's room, the model stays in view while the controls scroll under it. */
@media screen and (max-width: 60rem) and (min-height: 44rem) {
  .viewer { position: sticky; top: 0; z-index: 2; box-shadow: 0 4px 12px rgb(0 0 0 / 0.12); }
  .controls *, .findings * { scroll-margin-top: calc(38dvh + 7.25rem); }
}

@media print {
  main { display: block; }
  .sheet { margin-bottom: 0.75rem; break-inside: avoid; print-color-adjust: exact; }
  .controls, .tool { display: none; }
}
