.month, .scale {
  display: grid;
  grid-template-columns: 2rem 1fr 5.2rem;
  align-items: center;
  gap: 0.5rem;
  width: 100%;
  min-height: 0;
  padding: 0.2rem 0.4rem;
  border-radius: 0.4rem;
  font-size: 0.85rem;
}

.month:hover, .month[aria-current="true"] { background: var(--muted); }
.month[aria-current="true"] { font-weight: 700; }
.scale > :global(div) { grid-column: 2; }
.total { text-align: right; white-space: nowrap; font-variant-numeric: tabular-nums; }

.bar { display: flex; height: 1.1rem; overflow: hidden; border-radius: 4px; background: var(--night); }
.stale .bar { opacity: 0.35; }
.shaded { background: var(--shade); }
.exposed { background: var(--sun); }
