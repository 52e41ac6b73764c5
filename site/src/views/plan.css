.plan {
  display: block;
  flex: 1 1 auto;
  width: 100%;
  height: min(clamp(15rem, 40vh, 34rem), 52vw);
  background: var(--ground);
  user-select: none;
}

path { fill: none; }
text { font-size: 40px; text-anchor: middle; dominant-baseline: central; }

.hall { fill: var(--hall); stroke: var(--hall-edge); stroke-width: 5; }
.deck { stroke: var(--deck); }
.deck-edge { stroke: var(--deck-edge); stroke-width: 18; }
.boarding-stretch { stroke: var(--good); stroke-width: 56; opacity: 0.4; }

.door-mark {
  path { stroke: var(--door); stroke-width: 7; }
  rect { fill: var(--door); }
  text { fill: var(--card); font-weight: 600; }
}

.late-tag {
  rect { fill: var(--deck-edge); stroke: var(--card); stroke-width: 4; }
  text { fill: black; font-weight: 700; }
}

.wheel {
  circle, path { fill: none; stroke: var(--hall-edge); stroke-width: 14; }
  .hub { fill: var(--steel); stroke: none; }
}

.cable { stroke: var(--steel); stroke-width: 6; }
.strands { stroke: var(--foreground); stroke-width: 8; stroke-dasharray: 24 276; }
.rail { stroke: var(--steel); stroke-width: 14; stroke-linecap: round; }
.seconds { stroke: var(--steel); stroke-width: 6; }
.distance, .note { fill: var(--muted-foreground); }
.note { font-size: 44px; text-anchor: start; }

.selection { fill: none; stroke: var(--primary-text); stroke-width: 12; }

.ruler {
  --ink: var(--foreground);

  &.too-close { --ink: var(--bad); }
  path { stroke: var(--ink); stroke-width: 9; }
  .leader { stroke-width: 3; stroke-dasharray: 8 8; }
  rect { fill: var(--ink); }
  text { fill: var(--card); font-weight: 700; }
}

/* On a phone the whole plan is small, so its labels are drawn larger. */
@media (width < 40rem) {
  .distance, .note { font-size: 72px; }
  .door-mark rect, .door-mark text, .ruler rect, .ruler text { scale: 1.6; }
  .late-tag rect, .late-tag text { scale: 1.6; }
}
