.timeline {
  padding-bottom: 0.625rem;
  border: 1px solid var(--rule);
  border-radius: 10px;
  background: var(--paper);
}

/* The lanes and the top strips share what the masthead and the editor leave of the window. */
@media (width >= 64rem) {
  .in-view, .lanes {
    display: flex;
    flex-direction: column;
    min-height: 0;
  }

  .in-view {
    max-height: max(28rem, 100dvh - 11rem);
    container-type: inline-size;
  }

  /* The padding has room for the first run's handles and the last one's underlines. */
  .lanes ul {
    margin-top: -0.5rem;
    padding-block: 0.5rem 0.125rem;
    overflow: hidden auto;
    scrollbar-width: thin;
    scrollbar-color: var(--shade-1) transparent;
  }

  /* A scroll bar mustn't take a lane out of line with the hours. */
  .lane {
    width: 100cqw;
  }

  .lane:last-child .underline span {
    top: auto;
    bottom: 100%;
  }
}

.axis, .lane, .strip {
  display: grid;
  grid-template-columns: 11rem minmax(0, 1fr);
  padding-inline: 1rem 1.5rem;
  user-select: none;
}

.axis {
  align-items: center;
  padding-block: 0.625rem 0.25rem;
}

.hours {
  position: relative;
  height: 1rem;
  color: var(--faint-ink);
  font-size: 0.6875rem;
}

.hours > * {
  position: absolute;
  translate: -50%;
}

.hours .covered {
  opacity: 0;
}

.hours b {
  padding-inline: 0.3125rem;
  border-radius: 3px;
  background: var(--ink);
  color: var(--paper);
}

.caption {
  display: grid;
  grid-template-columns: minmax(0, 1fr);
  align-content: center;
  gap: 0 0.5rem;
  padding: 0.25rem 0.75rem 0.25rem 0;
  font-size: 0.8125rem;
  line-height: 1.25;
  text-align: start;
}

.caption > * {
  overflow-wrap: anywhere;
  white-space: normal;
}

.caption .span {
  white-space: nowrap;
}

/* The background has a line for each of the night's eight hours. */
.track {
  position: relative;
  height: clamp(2.875rem, 5.8vh, 4.25rem);
  background: linear-gradient(to right, var(--grid) 1px, transparent 1px) 0 0 / 12.5% 100%;
  box-shadow: 1px 0 var(--grid);
}

/* Drawings count y upward, as traffic does. */
.plot {
  position: absolute;
  inset: 0;
  width: 100%;
  height: 100%;
  scale: 1 -1;
}

.clash-part {
  fill: var(--clash);
}

.strips {
  border-top: 1px solid var(--rule);
}

.strips input:focus-visible + .axis .hours b {
  outline: 1px dashed var(--ink);
  outline-offset: 2px;
}

.strip .track {
  border-bottom: 1px solid var(--rule);
}

.strip .plot {
  top: 0.25rem;
  height: calc(100% - 0.25rem);
}

.probe {
  position: absolute;
  inset-block: 0 -1px;
  border-left: 1px solid var(--ink);
  pointer-events: none;
}

.clash-reading {
  color: var(--clash);
  font-weight: 600;
}

.layer {
  stroke: var(--paper);
  stroke-width: 0.75;
  vector-effect: non-scaling-stroke;
}

.shade-0 { fill: var(--shade-0); }
.shade-1 { fill: var(--shade-1); }
.shade-2 { fill: var(--shade-2); }

.layer.chosen, .lane.chosen .run {
  fill: var(--chosen);
}

.ceiling {
  stroke: var(--faint-ink);
  stroke-dasharray: 2 3;
  vector-effect: non-scaling-stroke;
  shape-rendering: crispEdges;
}

.clash-band {
  fill: var(--clash-wash);
  pointer-events: none;
}

.clash-line {
  stroke: var(--clash);
  stroke-width: 2;
  vector-effect: non-scaling-stroke;
}
