.trails { display: flex; flex-direction: column; gap: 0.5rem; }
p { margin: 0 0 0.5rem; color: var(--muted-foreground); }

.graph, .below { margin-inline: 3.5rem 0.75rem; }
.graph { position: relative; flex: 1; min-height: 14rem; border: 1px solid var(--border); }
svg { position: absolute; width: 100%; height: 100%; }
path { fill: none; stroke: var(--paint); stroke-width: 1.5; vector-effect: non-scaling-stroke; }
.thick { stroke-width: 5; }

.moment {
  position: absolute;
  right: calc(100% + 0.5rem);
  color: var(--muted-foreground);
  font-size: 0.75rem;
  white-space: nowrap;
  translate: 0 -50%;
}
