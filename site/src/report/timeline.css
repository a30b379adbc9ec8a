.timeline { display: flex; flex-wrap: wrap; align-items: center; gap: 0 1rem; padding: 0.5rem 1.25rem 0.5rem 1rem; }
.play { flex: none; width: 3rem; height: 3rem; padding: 0; border-radius: 50%; }

.chart { position: relative; flex: 1; min-width: 0; --chart-height: 3.25rem; }
.chart > svg { display: block; width: 100%; height: var(--chart-height); }

.shaded { --light: var(--shade); }
.exposed { --light: var(--sun); }
.night { --light: var(--night); }
.out { --light: var(--out); }
.spell, rect.out { fill: var(--light); }
rect.out { shape-rendering: crispEdges; }

/* The slider lies over the hill, and reaches half of its thumb past each end. */
.minute {
  appearance: none;
  position: absolute;
  inset: 0 -8px auto;
  width: calc(100% + 16px);
  max-width: none;
  height: var(--chart-height);
  margin: 0;
  background: none;
  cursor: ew-resize;
  --thumb:
    radial-gradient(circle at 50% 7px, var(--foreground) 6px, transparent 7px),
    linear-gradient(var(--foreground) 0 0) center / 2px 100% no-repeat;
}

.minute:focus-visible { border-radius: 0.4rem; outline: 2px solid var(--primary); outline-offset: 2px; }
.minute::-webkit-slider-runnable-track { height: 100%; background: none; }
.minute::-moz-range-track { background: none; }

.minute::-webkit-slider-thumb {
  appearance: none;
  width: 16px;
  height: var(--chart-height);
  margin: 0;
  border: 0;
  border-radius: 0;
  box-shadow: none;
  outline: none;
  background: var(--thumb);
}

.minute::-moz-range-thumb {
  width: 16px;
  height: var(--chart-height);
  border: 0;
  border-radius: 0;
  background: var(--thumb);
}

.hours { display: flex; justify-content: space-between; color: var(--muted-foreground); font-size: 0.75rem; }
.hours span { display: flex; justify-content: center; width: 0; }

.key { display: flex; justify-content: space-between; width: 100%; color: var(--muted-foreground); font-size: 0.75rem; }
.key p { margin: 0; }
.key .legend { font-size: inherit; }

.legend { display: flex; flex-wrap: wrap; gap: 0 1rem; margin: 0; padding: 0; list-style: none; font-size: 0.8rem; }
.legend li { display: flex; align-items: center; gap: 0.35rem; margin: 0; white-space: nowrap; }
.legend li::before { content: ""; width: 0.7rem; height: 0.7rem; border-radius: 3px; background: var(--light); }
