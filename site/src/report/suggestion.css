.suggestion {
  display: flex;
  flex-wrap: wrap;
  align-items: center;
  gap: 0.2rem 0.5rem;
  min-height: 1.75rem;
  margin: 0;
  color: var(--muted-foreground);
  font-size: 0.85rem;
}
