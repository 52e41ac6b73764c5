.toolbar { --gap: 0.25rem; margin-inline-start: auto; }
.example { display: grid; padding-block: 0.25rem; text-align: start; }
.example small { color: var(--muted-foreground); }
