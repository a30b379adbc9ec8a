.wall-fields {
  position: relative;
  display: grid;
  gap: 0.6rem;
  padding: 0.75rem;
  border: 1px solid var(--border);
  border-radius: var(--radius);
}

.wall-fields > button { position: absolute; top: 0.25rem; right: 0.4rem; }
