.help { width: min(38rem, 100vw - 2rem); max-width: none; }
h2 { outline: none; }
.terms { display: block; margin: 0; }
.terms dt { color: var(--foreground); font-weight: 600; }
.terms dd { margin: 0 0 0.5rem; color: var(--muted-foreground); }
