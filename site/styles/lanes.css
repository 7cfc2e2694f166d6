.run {
  position: absolute;
  inset-block: 0.125rem 0.625rem;
  box-shadow: inset 0 -1px var(--shade-0);
  container-type: inline-size;
  cursor: grab;
  touch-action: pan-y;
}

.run .plot {
  pointer-events: none;
}

/* The palest gray needs an edge. */
.profile {
  stroke: var(--faint-ink);
  stroke-width: 0.75;
  stroke-linejoin: round;
  vector-effect: non-scaling-stroke;
}

.run:active {
  cursor: grabbing;
}

.run:focus-visible {
  outline: 1px dashed var(--ink);
  outline-offset: 1px;
}

/* Even the shortest run has to be easy to grab. */
.run::before {
  content: "";
  position: absolute;
  inset: 0 -0.625rem;
}

.handle {
  position: absolute;
  z-index: 1;
  width: 9px;
  height: 9px;
  border: 1.5px solid var(--ink);
  border-radius: 5px;
  background: var(--paper);
  translate: -50% 50%;
  cursor: ew-resize;
  touch-action: none;
}

/* This unseen margin makes a handle easier to hit. It never reaches down, where it would cover
   the run, an underline or another handle. */
.handle::before {
  content: "";
  position: absolute;
  inset: -4px -4px 50%;
}

.handle:hover {
  background: var(--ink);
}

/* Over a low run these stop short, and leave room to take hold of the run itself. */
.handle.ramp, .handle.peak {
  bottom: max(var(--peak-fraction) * 100%, 0.75rem);
}

.handle.peak {
  left: 50%;
  width: 16px;
  height: 5px;
  translate: -50% -5px;
  cursor: ns-resize;
}

/* Over the tallest runs this margin shrinks, or it would cover a low run in the lane above. */
.handle.peak::before {
  top: max(-6px, (var(--peak-fraction) - 1) * 2rem - 2px);
}

.handle.hold {
  bottom: 0;
  left: 100%;
  translate: none;
}

.handle.hold::before {
  inset: -4px -4px 0 0;
}

/* Where the handles would cover the run, the sliders do their job. */
@container (width < 1.75rem) {
  .handle.ramp, .handle.peak { display: none; }
}

@media (pointer: coarse) {
  .handle { display: none; }
}

.lane.chosen {
  background: var(--grid);
}

/* This stem points from the chosen run's start down to the underlines. */
.lane.chosen .run::after {
  content: "";
  position: absolute;
  inset: auto auto -0.5rem -0.5px;
  width: 1px;
  height: 1.125rem;
  background: var(--ink);
}

.underline {
  position: absolute;
  bottom: -0.125rem;
  height: 0.75rem;
  min-width: 0;
  min-height: 0;
  border-radius: 0;
  background: linear-gradient(var(--ink) 0 0) center / 100% 3px no-repeat;
  translate: -50%;
  cursor: pointer;
}

.underline span {
  position: absolute;
  top: 100%;
  left: 50%;
  padding: 0 0.3125rem;
  border-radius: 3px;
  background: var(--ink);
  color: var(--paper);
  font-size: 0.6875rem;
  translate: -50%;
  opacity: 0;
  pointer-events: none;
}

.underline:hover {
  z-index: 2;
  background-size: 100% 7px;
}

.underline:hover span {
  opacity: 1;
}
