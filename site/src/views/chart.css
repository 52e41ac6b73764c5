.chart {
  position: relative;
  container-type: inline-size;
  display: grid;
  grid-template: "title tools" auto "lanes lanes" 1fr / auto minmax(0, 1fr);
  gap: 0.25rem 1.25rem;
}

h2 { grid-area: title; align-self: center; }
.tools { grid-area: tools; }

.lanes {
  position: relative;
  display: flex;
  grid-area: lanes;
  flex-direction: column;
  gap: 0.4rem;
  margin-inline: 4rem 0.75rem;
  user-select: none;
}

@container (width < 44rem) {
  h2 { margin-bottom: 0.5rem; }
  .tools { grid-area: 3 / 1 / auto / -1; }
}
