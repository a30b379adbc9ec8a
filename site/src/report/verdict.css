.verdict { outline: none; }

.gaps { display: flex; flex-wrap: wrap; gap: 0.4rem; margin: 0; padding: 0; list-style: none; }
.gaps li { margin: 0; }
.gaps button { border: 0; background: var(--sun); color: #2e1a00; font-weight: 600; }

.other-hours { display: grid; gap: 0.35rem; }
.other-hours h3 { font-size: 0.85rem; }
.other-hours .gaps button { background: color-mix(in srgb, var(--sun) 25%, transparent); color: inherit; }

.heat { display: flex; gap: 0.5rem; margin: 0; font-size: 0.85rem; }
.heat > :global(svg) { flex: none; margin-top: 0.15rem; color: var(--danger); }

.doubt { margin: 0; font-size: 0.85rem; }
