html, body {
  background: var(--desk);
  font-variant-numeric: tabular-nums;
  -webkit-tap-highlight-color: transparent;
}

/* A run that gets the focus is scrolled clear of the editor. The editor's own fields never could
   be, so each key that's typed there would scroll the page. */
html:not(:has(.editor :focus)) {
  scroll-padding-bottom: 11rem;
}

::selection {
  background: var(--shade-2);
}

h2 {
  margin: 0;
  color: var(--faint-ink);
  font-size: 0.6875rem;
  font-weight: 600;
  letter-spacing: 0.08em;
  text-transform: uppercase;
}

small {
  color: var(--faint-ink);
  font-size: 0.75rem;
}

ul {
  margin: 0;
  padding: 0;
  list-style: none;
}

li {
  margin: 0;
}

.planner {
  display: grid;
  grid-template-columns: minmax(0, 1fr) 19rem;
  align-items: start;
  gap: 0.75rem 1.25rem;
  max-width: 110rem;
  margin-inline: auto;
  padding: 0.75rem 1.25rem;
}

.planner > .alert {
  grid-column: 1 / -1;
  margin: 0;
  border: 1px solid var(--ink);
}

.masthead {
  grid-column: 1 / -1;
  display: flex;
  flex-wrap: wrap;
  align-items: center;
  justify-content: space-between;
  gap: 0.5rem 1rem;
}

.masthead h1 {
  font-size: 1.25rem;
  letter-spacing: -0.02em;
}

.masthead hgroup p {
  margin: 0;
  color: var(--faint-ink);
  font-size: 0.8125rem;
}

.toolbar {
  display: flex;
  align-items: center;
  gap: 0.25rem;
}

.toasts {
  --toasts-inset: auto 1.25rem 6.5rem auto;
  overflow-wrap: anywhere;
}

.legend, .legend li {
  display: flex;
  align-items: center;
  gap: 0.375rem;
  color: var(--faint-ink);
  font-size: 0.75rem;
}

.legend {
  gap: 1rem;
}

.legend i {
  width: 1.25rem;
}

.legend-chosen {
  height: 0.625rem;
  background: var(--chosen);
  clip-path: polygon(0 100%, 30% 0, 70% 0, 100% 100%);
}

.legend-fit {
  border-top: 3px solid var(--ink);
}

.legend-ceiling {
  border-top: 1px dashed var(--faint-ink);
}

.help h2, .help p {
  margin: 0 0 0.75rem;
}

.help p {
  color: var(--ink);
  font-size: 0.875rem;
}

.help::backdrop {
  background: #00000059;
}
