.results { display: flex; flex-direction: column; justify-content: space-between; gap: 0.5rem; }
header { display: flex; align-items: center; justify-content: space-between; }

.figure {
  display: grid;
  grid-template-columns: 1fr auto;
  align-items: baseline;
  padding-top: 0.4rem;
  border-top: 1px solid var(--border);
}

h3 { margin: 0; font-size: 1rem; font-weight: 500; }
strong { font-size: 1.7rem; line-height: 1.2; font-variant-numeric: tabular-nums; }
.bad strong { color: var(--bad); }

/* Two lines are kept for each sentence, so that nothing moves while a handle is dragged. */
p { grid-column: 1 / -1; min-height: 2lh; margin: 0; color: var(--muted-foreground); }
#capacity p { min-height: 4lh; }

@media (width < 390px) {
  #gap p { min-height: 3lh; }
}

/* One of the four findings has room to take a second line. */
ul {
  min-height: calc(5lh + 1.5rem);
  margin: 0;
  padding: 0.6rem 0 0;
  border-top: 1px solid var(--border);
  list-style: none;
}

li { display: flex; align-items: center; gap: 0.5rem; margin: 0; padding-block: 0.1rem; }
li :global(svg) { flex: none; color: var(--good); }
li.bad, li.bad :global(svg) { color: var(--bad); }
