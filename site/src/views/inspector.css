/* Its height never changes, since that would move the chart under a pointer that has just pressed. */
.inspector { display: flex; align-items: center; gap: 0.5rem; height: 2.25rem; }
.inspector > button:last-child { flex: none; margin-inline-start: auto; }

p { margin: 0; color: var(--muted-foreground); }
strong { white-space: nowrap; }
label { display: flex; flex: none; width: 6rem; font-weight: 400; }
input { min-width: 0; }

@container (width < 44rem) {
  .inspector { flex-wrap: wrap; align-content: start; height: 4.5rem; }
  p, strong { flex: 1 0 calc(100% - 9rem); width: 0; }
}
