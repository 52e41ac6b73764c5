@import "stet/look";

@palette { color: #0b6f86; gray: cool }

:root {
  --font-size: 14px;
  --radius: 8px;

  --ground: light-dark(#e2eeec, #0d1a20);
  --hall: light-dark(#fbfcfc, #1a2830);
  --hall-edge: light-dark(#c2d0d3, #354851);
  --steel: light-dark(#7d909a, #6f8794);
  --deck: light-dark(#efe2c4, #4a432f);
  --deck-edge: light-dark(#e3ac1c, #d3a428);
  --door: light-dark(#6b46c1, #b9a0f5);
  --good: light-dark(#17804a, #4fcb8b);
  --bad: light-dark(#d02b2b, #ff7468);
}

:root, body { background: light-dark(#f3f6f7, #0a1014); }

.page { max-width: 110rem; margin: 0 auto; padding: 0 1rem 2rem; }

.masthead { display: flex; flex-wrap: wrap; align-items: center; gap: 0.5rem 1rem; padding: 0.6rem 0; }
.masthead h1 { display: flex; align-items: center; gap: 0.5rem; margin: 0; font-size: 1.2rem; }
.masthead > p { margin: 0; color: var(--muted-foreground); }
.masthead h1 svg { width: 1.3em; height: 1.3em; color: var(--primary-text); }

main { display: grid; grid-template-columns: minmax(0, 1fr) 25rem; gap: 0.75rem; }

.column { display: flex; flex-direction: column; gap: 0.75rem; }
.column > * { flex: 1 1 auto; }

@media (width < 75rem) {
  .masthead > p { display: none; }
}

@media (width < 62rem) {
  main { grid-template-columns: minmax(0, 1fr); }
}

.panel {
  min-width: 0;
  padding: 0.75rem 1rem;
  border: 1px solid var(--border);
  border-radius: 12px;
  background: var(--card);
}

.panel h2 { margin: 0; font-size: 1rem; }

/* A cabin has the same color in the plan and on the chart. */
.paint-0 { --paint: #0f9aa8; }
.paint-1 { --paint: #f0a020; }
.paint-2 { --paint: #3c78dc; }
.paint-3 { --paint: #9a68d8; }
.paint-4 { --paint: #6aa83a; }

.journey tr { --row-background: var(--card); }
