.editor {
  grid-column: 1 / -1;
  position: sticky;
  bottom: 0.5rem;
  z-index: 3;
  display: grid;
  align-content: center;
  gap: 0.375rem;
  min-height: 4.875rem;
  padding: 0.5rem 1rem;
  border: 1px solid var(--rule);
  border-radius: 10px;
  outline: none;
  background: var(--paper);
  box-shadow: 0 -2px 12px #00000012, 0 0.625rem 0 0.125rem var(--desk);
  font-size: 0.8125rem;
}

/* With no run to edit, it has no reason to cover anything. */
.editor:has(.editor-hint) {
  position: static;
}

.editor p {
  margin: 0;
}

.editor-hint {
  color: var(--faint-ink);
  text-align: center;
}

.editor-top, .identity, .waits-for, .fits {
  display: flex;
  align-items: center;
  gap: 0.375rem;
}

.identity, .waits-for {
  margin-right: 1rem;
  white-space: nowrap;
}

.identity input, .editor select {
  width: 8rem;
  height: 1.875rem;
  min-height: 0;
  padding-block: 0;
}

.waits-for select {
  width: 9.5rem;
}

.identity input {
  width: 11rem;
  font-weight: 600;
}

.identity span, .editor label {
  color: var(--faint-ink);
  font-size: inherit;
  font-weight: 400;
}

.fits {
  flex: 1;
}

/* It may name many runs, and mustn't make the editor cover the top strips. The padding keeps a
   tall font from giving a short sentence a scroll bar. */
.fits p {
  box-sizing: content-box;
  max-height: 3lh;
  margin-block: -0.125rem;
  padding: 0.125rem 0 0.125rem 0.25rem;
  overflow-y: auto;
  scrollbar-width: thin;
  scrollbar-color: var(--shade-1) transparent;
  line-height: 1.2;
  overflow-wrap: anywhere;
}

.dials {
  display: grid;
  grid-template-columns: repeat(4, minmax(0, 1fr));
  gap: 0.25rem 1.5rem;
}

.dial {
  display: flex;
  align-items: center;
  gap: 0 0.5rem;
  font-size: inherit;
  white-space: nowrap;
}

.dial b {
  display: flex;
  align-items: center;
  gap: 0.25rem;
  min-height: 1.5rem;
}

.dial b input {
  width: 3.8em;
  height: 1.5rem;
  min-height: 0;
  padding: 0 0.25rem;
  font: inherit;
  text-align: end;
}

.dial > input {
  flex: 1;
  min-width: 0;
  height: 1.5rem;
  min-height: 0;
  margin: 0;
  accent-color: var(--ink);
}
