.beads {
  position: absolute;
  inset: 0;
  container-type: inline-size;
  isolation: isolate;
  pointer-events: none;
}

/* Each bead hangs from the curve, as a cabin does from its rail. */
.bead { position: absolute; width: 1.5px; height: 0.6rem; margin-left: -0.75px; background: var(--paint); }

/* A number hides this dot, which marks a cabin that has none. */
.bead::before {
  content: "";
  position: absolute;
  top: 100%;
  left: 50%;
  width: 5px;
  height: 5px;
  border-radius: 50%;
  background: var(--paint);
  translate: -50% 0;
}

/* A number has its full size if it has room, and otherwise no size at all. */
.number {
  --width: max(1.1rem, var(--digits) * 0.42rem + 0.33rem);
  --fits: clamp(0rem, (var(--room) - var(--width) - 1px) * 100000, 1rem);

  position: absolute;
  z-index: 1;
  top: 100%;
  left: 50%;
  width: min(var(--width), var(--fits) * 10);
  border: min(1.5px, var(--fits)) solid var(--paint);
  border-radius: 4px;
  background: color-mix(in oklab, var(--paint) 20%, var(--card));
  font-size: min(0.7rem, var(--fits));
  font-weight: 700;
  line-height: 1.3;
  text-align: center;
  translate: -50% 0;
}
