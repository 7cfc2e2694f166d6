.system {
  display: flex;
  flex-wrap: wrap;
  align-items: start;
  gap: 0.5rem 2rem;
  margin-top: 0.75rem;
  padding: 0.625rem 1rem 1rem;
  border: 1px solid var(--rule);
  border-radius: 10px;
  outline: none;
  background: var(--paper);
  font-size: 0.8125rem;
}

.system > header {
  display: flex;
  flex-basis: 100%;
  align-items: center;
  justify-content: space-between;
}

.system-part {
  display: grid;
  flex: 1 20rem;
  grid-template-columns: minmax(0, 1fr);
  gap: 0.5rem;
}

.system-part > button {
  justify-self: start;
}

.system :is(th, td) {
  height: auto;
  padding: 0.1875rem 0.375rem;
  font-size: 0.8125rem;
  overflow-wrap: anywhere;
  white-space: normal;
}

.system :is(input, select) {
  width: 100%;
  min-width: 0;
  height: 1.75rem;
  min-height: 0;
  padding-block: 0;
}

.system input.figure {
  width: 6em;
  text-align: end;
}

.new-call {
  display: grid;
  grid-template-columns: minmax(0, 1fr) auto minmax(0, 1fr) auto;
  align-items: center;
  gap: 0.5rem;
}

.new-call button {
  grid-column: 1 / -1;
  justify-self: start;
}
