.chart { display: flex; flex-direction: column; gap: 0.5rem; }

.lanes {
  position: relative;
  display: flex;
  flex: 1;
  flex-direction: column;
  gap: 0.4rem;
  margin-inline: 4rem 0.75rem;
  user-select: none;
}
