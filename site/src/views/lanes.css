.lane { position: relative; }
.speeds { flex: 1 0 auto; height: clamp(11rem, 22vh, 22rem); outline: none; touch-action: none; }
.thin { height: 1.6rem; }
.gaps { height: 3.75rem; border-block: 1px solid var(--border); }

svg { position: absolute; inset: 0; width: 100%; height: 100%; }
path { fill: none; stroke-linejoin: round; vector-effect: non-scaling-stroke; }

.gridline { position: absolute; inset-inline: 0; border-top: 1px solid var(--border); }

.gridline span, .name {
  position: absolute;
  right: calc(100% + 0.8rem);
  color: var(--muted-foreground);
  font-size: 0.75rem;
  white-space: nowrap;
  translate: 0 -50%;
}

.name { top: 50%; color: var(--foreground); font-weight: 600; }

.under { fill: var(--primary); opacity: 0.1; }
.leg { stroke: var(--primary-text); stroke-width: 3; }
.leg.harsh { stroke: var(--bad); }

/* This is a wide, unseen copy of the curve, which makes it easy to press. */
.reach { stroke: transparent; stroke-width: 20; cursor: copy; pointer-events: stroke; }

.opening { --ink: var(--door); fill: var(--ink); fill-opacity: 0.25; stroke: var(--ink); }
.opening.harsh { --ink: var(--bad); }

.deck { position: absolute; inset-block: 0; background: var(--deck); }

/* In a short bar, each part of the label that doesn't fit wraps out of sight, whole. */
.boarding-bar {
  position: absolute;
  inset-block: 15%;
  overflow: hidden;
  background: var(--good);
  color: var(--card);
  font-size: 0.7rem;
  font-weight: 600;
  line-height: 1.12rem;
  text-align: center;
}

.boarding-bar span { white-space: nowrap; }

/* This holds the first line, so that even the time can wrap. */
.boarding-bar::before { content: ""; display: inline-block; }

.limit { border-top: 1px dashed var(--steel); }
.limit small { position: absolute; bottom: 0; left: 0.25rem; color: var(--muted-foreground); font-size: 0.7rem; }
.gap-line { stroke: var(--foreground); stroke-width: 1.5; }
.shortfall { fill: var(--bad); opacity: 0.45; }

.pinch {
  position: absolute;
  width: 9px;
  height: 9px;
  border-radius: 50%;
  background: var(--foreground);
  translate: -50% -50%;
}

.pinch.harsh { background: var(--bad); }

.bend { position: absolute; inset-block: 0 1.5rem; background: var(--steel); opacity: 0.12; }

.bend-name {
  position: absolute;
  left: 50%;
  color: var(--muted-foreground);
  font-size: 0.75rem;
  translate: -50% 1.2rem;
}

.axis { position: relative; height: 1.1rem; color: var(--muted-foreground); font-size: 0.75rem; }
.axis span { position: absolute; white-space: nowrap; translate: -50% -0.2rem; }
.axis i { font-style: normal; }

@media (width < 40rem) {
  .axis span:not(:last-child) i { display: none; }
  .axis span:last-child { translate: -25% -0.2rem; }
}
