@import "stet/look";

@palette { color: #31508f; gray: warm }

:root {
  --radius: 0.7rem;
  --shade: light-dark(#4c6cb3, #6c8ddb);
  --sun: #f7a21b;
  --danger: light-dark(#c22b1c, #ff8a7a);
  --night: light-dark(#dcd8d0, #3a3835);
}

body { background: light-dark(#f6f2e9, #171615); }
h1, h2, h3 { margin: 0; }
h2 { font-size: 1.15rem; }

.page { max-width: 88rem; margin: 0 auto; padding: 0 1rem 2rem; }

.masthead { display: flex; align-items: center; gap: 0.6rem; padding: 0.6rem 0; }
.masthead > svg { flex: none; width: 2.6rem; }
.masthead hgroup { display: flex; flex: 1; flex-wrap: wrap; align-items: baseline; gap: 0 0.9rem; }
.masthead h1 { font-size: 1.5rem; white-space: nowrap; }
.masthead p { margin: 0; color: var(--muted-foreground); }

main { display: grid; grid-template-columns: minmax(0, 1fr) 23rem; gap: 0.75rem; align-items: start; }
main > * { grid-column: 1; }

.sheet, .findings > section {
  min-width: 0;
  border: 1px solid var(--border);
  border-radius: 1rem;
  background: var(--card);
}

section.sheet, .findings > section { display: grid; align-content: start; gap: 0.6rem; padding: 1rem 1.25rem; }

.viewer { overflow: hidden; }
.findings { display: grid; grid-template-columns: repeat(auto-fit, minmax(min(19rem, 100%), 1fr)); gap: 0.75rem; }

.controls {
  grid-column: 2;
  grid-row: 1 / span 4;
  position: sticky;
  top: 0.75rem;
  max-height: calc(100dvh - 4.75rem);
  overflow-y: auto;
}

.pair { display: grid; grid-template-columns: repeat(2, minmax(0, 1fr)); gap: 0.6rem 0.9rem; }
.pair label { font-weight: 400; }
.pair select, .pair input[type="number"] { width: 100%; }

.controls [role="tablist"] { margin: 0; padding: 0.3rem 0.6rem 0; }
.controls [role="tab"] { flex: 1; justify-content: center; }
.controls [role="tabpanel"] { margin: 0; padding: 0; }

section.sheet > header { display: flex; flex-wrap: wrap; align-items: center; justify-content: space-between; gap: 0.5rem; }
.note { margin: 0; color: var(--muted-foreground); font-size: 0.85rem; }
