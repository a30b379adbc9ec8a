.slider { display: grid; grid-template-columns: 1fr auto; gap: 0.1rem 0.5rem; }
.track { grid-column: 1 / -1; width: 100%; margin: 0; }
.slider > span, .choices > span { font-size: 0.875rem; font-weight: 400; }
.slider > .reading { font-weight: 600; font-variant-numeric: tabular-nums; }

.choices { display: grid; gap: 0.3rem; }
.options { display: grid; grid-auto-flow: column; grid-auto-columns: 1fr; gap: 0.3rem; }
.options.paired { grid-auto-flow: row; grid-template-columns: 1fr 1fr; }
.options button { padding-inline: 0.3rem; }
.options button[aria-pressed="true"] { background: var(--primary); color: var(--primary-foreground); }

.group { display: grid; gap: 0.65rem; padding: 0.9rem 1.1rem; }
.group + .group { border-top: 1px solid var(--border); }
.group :global(small) { color: var(--muted-foreground); }
h3 { color: var(--primary-text); font-size: 0.75rem; letter-spacing: 0.07em; text-transform: uppercase; }
