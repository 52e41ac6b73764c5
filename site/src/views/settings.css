.settings { display: flex; flex-direction: column; justify-content: space-between; gap: 0.5rem; }
h2:not(:first-child) { padding-top: 0.75rem; border-top: 1px solid var(--border); }

.setting {
  display: grid;
  grid-template-columns: 7.25rem minmax(0, 1fr) 3.25rem;
  align-items: center;
  gap: 0.5rem;
}

label { font-weight: 400; }
input { width: 100%; }
select { grid-column: span 2; }
.amount { font-weight: 600; font-variant-numeric: tabular-nums; text-align: end; }
