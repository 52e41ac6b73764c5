.chart { display: flex; flex-direction: column; gap: 0.5rem; }

.lanes {
  position: relative;
  display: flex;
  flex: 1;
  flex-direction: column;
  gap: 0.4rem;
  margin-inline: 4rem 0.75rem;
  user-select: none;
}

header { display: flex; flex-wrap: wrap; align-items: center; gap: 0.25rem 1rem; }
header p { margin: 0; color: var(--muted-foreground); }
