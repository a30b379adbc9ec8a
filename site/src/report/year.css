.months { --totals: 1; }
.months.both { --totals: 2; }

.month, .scale {
  display: grid;
  grid-template-columns: 2rem 1fr calc(var(--totals) * 5.2rem);
  align-items: center;
  gap: 0.5rem;
  width: 100%;
  min-height: 0;
  padding: 0.2rem 0.4rem;
  border-radius: 0.4rem;
  font-size: 0.85rem;
}

.month:hover, .month[aria-current="true"] { background: var(--muted); }
.month[aria-current="true"] { font-weight: 700; }
.scale > :global(div) { grid-column: 2; }

.totals {
  display: grid;
  grid-column: 3;
  grid-template-columns: repeat(var(--totals), 1fr);
  text-align: right;
  white-space: nowrap;
  font-variant-numeric: tabular-nums;
}

.both .total { color: var(--muted-foreground); }

.bar { display: flex; height: 1.1rem; overflow: hidden; border-radius: 4px; background: var(--night); }
.stale .bar { opacity: 0.35; }
.shaded { background: var(--shade); }
.exposed { background: var(--sun); }
.night { background: var(--night); }

/* The hours out stand behind the bar, as they do behind the timeline's hill. */
.both .bar { height: 1.6rem; border-radius: 0; background: none; }
.both .bar > span { border-block: 0.3rem solid transparent; background-clip: padding-box; }
.both .bar > .out { border-color: var(--out); }

/* A phone has no room for two totals side by side. */
@media (max-width: 36rem) {
  .months.both { --totals: 1; }
}
