.sidebar {
  display: grid;
  gap: 1.25rem;
  position: sticky;
  top: 0.5rem;
  padding-top: 0.25rem;
}

.sidebar h2 {
  margin-bottom: 0.5rem;
}

.clash-list ul {
  display: grid;
  gap: 0.5rem;
  outline: none;
}

.clash-card, .all-clear {
  margin: 0;
  padding: 0.625rem 0.875rem;
  border: 1px solid var(--rule);
  border-radius: 10px;
  background: var(--paper);
  font-size: 0.8125rem;
  line-height: 1.4;
  overflow-wrap: anywhere;
}

.clash-card h3 {
  display: flex;
  justify-content: space-between;
  margin: 0;
  color: var(--clash);
  font-size: 0.875rem;
}

.clash-card h3 span {
  flex: none;
  font-size: 0.75rem;
  font-weight: 400;
}

.clash-card p {
  margin: 0.125rem 0;
}

.clash-card h4 {
  margin: 0.375rem 0 0.125rem;
  font-size: 0.75rem;
  font-weight: 600;
}

.senders {
  display: block;
  margin: 0;
  font-size: 0.75rem;
}

.senders div {
  display: flex;
  justify-content: space-between;
  gap: 0.75rem;
  border-top: 1px solid var(--grid);
}

.senders dt, .senders dd {
  margin: 0;
  color: var(--ink);
  font: inherit;
}

.senders dd {
  flex: none;
}

.fixes {
  display: grid;
  justify-items: start;
}

.fixes button {
  height: auto;
  margin-top: 0.3125rem;
  font-size: 0.75rem;
  text-align: start;
  white-space: normal;
}

.all-clear {
  display: flex;
  align-items: center;
  gap: 0.875rem;
  padding-block: 1.125rem;
  font-size: 0.9375rem;
}

.all-clear svg {
  flex: none;
  width: 1.75rem;
  height: 1.75rem;
}

.traffic-map svg {
  display: block;
  width: 100%;
  max-width: 24rem;
  margin-bottom: 0.5rem;
  fill: var(--faint-ink);
  font-size: 11px;
  text-anchor: middle;
}

.traffic-map text {
  dominant-baseline: central;
}

.traffic-map small {
  display: block;
  line-height: 1.4;
  overflow-wrap: anywhere;
}

.traffic-map .used {
  fill: var(--ink);
}

.call polyline {
  fill: none;
}

.call polyline, .node rect {
  stroke: var(--shade-0);
}

.call.used polyline, .node.used rect {
  stroke: var(--chosen);
}

/* The thick outline clears the arrow from behind the number. */
.call text {
  stroke: var(--desk);
  stroke-width: 7;
  stroke-linejoin: round;
  paint-order: stroke;
}

.node rect {
  fill: var(--paper);
}

.node .name {
  font-size: 12px;
  font-weight: 600;
}

.node.target rect {
  fill: var(--chosen);
}

.node.target text {
  fill: var(--paper);
}
