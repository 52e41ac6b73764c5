.preview { display: flex; flex-direction: column; padding: 0; overflow: hidden; }

.transport {
  display: flex;
  flex-wrap: wrap;
  align-items: center;
  gap: 0.25rem 0.75rem;
  padding: 0.5rem 1rem;
  border-top: 1px solid var(--border);
}

input { flex: 1 1 4rem; width: 4rem; }

.tally {
  min-width: 13.5rem;
  margin: 0;
  color: var(--muted-foreground);
  font-variant-numeric: tabular-nums;
  text-align: end;
}

b { color: var(--foreground); }

@media (width < 40rem) {
  .tally { flex: 1 0 100%; text-align: center; }
}
