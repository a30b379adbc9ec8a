dl { display: grid; grid-template-columns: repeat(auto-fit, minmax(min(18rem, 100%), 1fr)); gap: 0.75rem 2rem; margin: 0; }
dl > div { display: block; font-size: 0.85rem; }
dt { color: var(--foreground); font-weight: 600; }
dd { margin: 0; color: var(--muted-foreground); }
