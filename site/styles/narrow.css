.clash-link {
  display: none;
}

/* The sidebar goes below the timeline, where a clash that appears can't push a dragged run away. */
@media (width < 64rem) {
  .planner {
    grid-template-columns: minmax(0, 1fr);
  }

  .sidebar {
    position: static;
    grid-template-columns: repeat(auto-fit, minmax(17rem, 1fr));
  }

  .legend, .fits {
    order: 1;
    flex-basis: 100%;
  }

  .editor-top {
    flex-wrap: wrap;
    justify-content: space-between;
  }

  .identity {
    flex: 1;
    min-width: 0;
  }

  .identity input {
    flex: 1;
    width: 0;
    min-width: 0;
  }

  .dials {
    grid-template-columns: repeat(2, minmax(0, 1fr));
  }

  /* A refusal mustn't cover the taller editor. */
  .toasts {
    --toasts-inset: auto 1.25rem 12.5rem auto;
  }
}

/* On a phone each caption goes above its track, which leaves the night the whole width. */
@media (width < 42rem) {
  html:not(:has(.editor :focus)) {
    scroll-padding-bottom: 13.5rem;
  }

  .planner {
    padding-inline: 0.5rem;
  }

  .masthead {
    padding-inline: 0.25rem;
  }

  .masthead .toolbar .toolbar {
    display: contents;
  }

  .masthead .toolbar {
    flex-wrap: wrap;
  }

  .timeline {
    position: relative;
  }

  .clash-link {
    position: absolute;
    top: 0.5rem;
    right: 1.25rem;
    display: block;
    color: var(--clash);
    font-size: 0.75rem;
  }

  .axis {
    row-gap: 0.375rem;
  }

  .axis, .lane, .strip {
    grid-template-columns: minmax(0, 1fr);
    padding-inline: 1.25rem;
  }

  .hours span:nth-of-type(even) {
    display: none;
  }

  .caption {
    display: flex;
    flex-wrap: wrap;
    justify-content: space-between;
    padding: 0.375rem 0 0;
  }

  .track {
    height: 2.375rem;
  }

  .editor {
    padding-inline: 0.75rem;
  }

  .identity, .waits-for {
    margin: 0;
  }

  .waits-for {
    order: 1;
    flex-basis: 100%;
  }

  .waits-for select {
    flex: 1;
  }

  .identity span {
    display: none;
  }

  .dials {
    grid-template-columns: minmax(0, 1fr) repeat(3, minmax(4.875rem, 1fr));
    gap: 0.375rem;
  }

  .dial {
    flex-wrap: wrap;
    font-size: 0.75rem;
    line-height: 1.2;
  }

  .dial > input {
    flex-basis: 100%;
  }
}
