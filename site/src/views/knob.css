/* The button is larger than the shape that's drawn in it, so that it's easy to catch. */
.knob {
  --ink: var(--primary-text);

  position: absolute;
  z-index: 1;
  display: grid;
  place-items: center;
  width: 26px;
  height: 26px;
  min-height: 0;
  padding: 0;
  border-radius: 50%;
  background: none;
  cursor: grab;
  translate: -50% -50%;
  touch-action: none;
}

.knob::before {
  content: "";
  box-sizing: border-box;
  width: 15px;
  height: 15px;
  border: 2.5px solid var(--ink);
  border-radius: 50%;
  background: var(--card);
  transition: scale 100ms;
}

/* The one that swells is the one that a press would take, which may not be the one on top. */
.aimed-at:hover::before,
.aimed-at:has(~ .knob:hover)::before,
.knob:hover ~ .aimed-at::before { scale: 1.2; }

.knob:active { cursor: grabbing; }
.knob.selected { z-index: 2; }
.knob.selected::before { background: var(--ink); }

.knob.level, .knob.cable { cursor: ns-resize; }
.knob.level::before { width: 24px; height: 11px; border-radius: 6px; }
.knob.cable::before { border-radius: 3px; }

.knob.door { --ink: var(--door); cursor: ew-resize; }
.knob.edge { --ink: var(--deck-edge); cursor: ew-resize; }
.knob.door::before, .knob.edge::before { width: 11px; height: 24px; border-radius: 5px; }

.reading {
  position: absolute;
  bottom: 100%;
  left: 50%;
  padding: 0.1rem 0.4rem;
  border-radius: 5px;
  background: var(--foreground);
  color: var(--card);
  font-size: 0.75rem;
  font-weight: 600;
  white-space: nowrap;
  translate: -50% -2px;
  pointer-events: none;
}
