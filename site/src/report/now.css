.now {
  position: absolute;
  top: 0.75rem;
  left: 0.75rem;
  display: grid;
  justify-items: start;
  gap: 0.2rem;
  color: var(--on-sky);
  pointer-events: none;
}

p { margin: 0; font-size: 0.8rem; }
strong { font-size: 1.9rem; line-height: 1; font-variant-numeric: tabular-nums; }

.finding { padding: 0.2rem 0.6rem; border-radius: 1rem; background: #31508f; color: #fff; font-weight: 600; }
.finding.exposed { background: #f7a21b; color: #2e1a00; }
.finding.night { background: #1c2547; }

@media (max-width: 60rem) {
  .now { inset: 0.5rem 0.5rem auto 0.6rem; display: flex; align-items: center; justify-content: space-between; }
  .position { display: none; }
  strong { font-size: 1.3rem; }
}
