/* Its height never changes, since that would move the chart under a pointer that has just pressed. */
.inspector { display: flex; align-items: center; gap: 0.5rem; height: 2.25rem; }
.inspector > button:last-child { flex: none; margin-inline-start: auto; }

p { margin: 0; color: var(--muted-foreground); }
strong { white-space: nowrap; }
label { display: flex; flex: none; width: 6.5rem; font-weight: 400; }
input { min-width: 0; }

/* In a narrow panel this is under the chart, and its button goes up beside the title. */
@container (width < 44rem) {
  .inspector > button:last-child { position: absolute; top: 0.5rem; right: 1rem; }
  strong { overflow: hidden; text-overflow: ellipsis; }
}
