.escapes { outline: none; }
p { margin: 0; font-size: 0.85rem; }

.hazard { display: grid; grid-template-columns: auto 1fr; gap: 0.4rem 0.5rem; font-size: 0.85rem; }
.hazard > :global(svg) { margin-top: 0.15rem; }
.hazard > :global(svg), strong { color: var(--danger); }
.hazard button, .cure { grid-column: 2; justify-self: start; }
