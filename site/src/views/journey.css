.journey { display: grid; grid-template-columns: minmax(0, 1fr); gap: 0.5rem; }
header { display: flex; flex-wrap: wrap; align-items: baseline; gap: 0 1.25rem; }
p { margin: 0; color: var(--muted-foreground); }
