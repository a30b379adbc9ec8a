.left-out { display: flex; gap: 0.5rem; margin: 0; font-size: 0.85rem; }
.left-out > :global(svg) { flex: none; margin-top: 0.15rem; }

.parts { display: flex; flex-wrap: wrap; align-items: start; gap: 1rem 1.5rem; }
.parts > :global(div) { flex: 3 1 20rem; min-width: 0; --row-background: var(--card); }
.parts :global(td), .parts :global(th) { height: auto; padding-block: 0.35rem; background: none; }

/* On a phone, an item's name takes just the room that its size and count leave. */
.parts :global(.wrap) { min-width: 0; }

figure { flex: 2 1 16rem; margin: 0.5rem 0 0; }
figcaption { margin-top: 0.5rem; text-align: center; }
