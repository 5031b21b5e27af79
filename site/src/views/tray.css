.tray { gap: .5rem; padding: .8rem; }
.badge { font-family: var(--font-sans); vertical-align: middle; }
.hint { margin: 0; color: var(--muted-foreground); font-size: .8rem; }

ul {
  display: grid;
  grid-template-columns: repeat(auto-fill, minmax(min(12rem, 100%), 1fr));
  gap: .4rem;
  align-content: start;
  max-height: 60dvh;
  margin: 0;
  padding: 2px;
  overflow: auto;
  list-style: none;
}

li { margin: 0; }

.slip {
  display: grid;
  grid-template-columns: auto minmax(0, 1fr);
  align-items: center;
  column-gap: .4rem;
  padding: .4rem .5rem;
  border: 1px solid light-dark(#e6d9b4, #4a4230);
  border-radius: var(--radius);
  background: light-dark(#fdf6df, #2c281d);
  font-size: .875rem;
  line-height: 1.3;
  overflow-wrap: anywhere;
  cursor: grab;
  user-select: none;
}

.slip :global(svg) { grid-row: span 2; color: var(--muted-foreground); }
.slip small { color: var(--muted-foreground); }
.slip:hover, .slip[aria-pressed="true"] { border-color: var(--paid); }
.slip.held { opacity: .4; }

.in-hand {
  position: fixed;
  z-index: 10;
  display: grid;
  padding: .4rem .7rem;
  border-radius: var(--radius);
  background: var(--foreground);
  box-shadow: 0 .5rem 1.2rem #0004;
  color: var(--background);
  font-size: .85rem;
  white-space: nowrap;
  translate: .75rem .75rem;
  pointer-events: none;
}

/* A finger would hide what's beside it. */
@media (pointer: coarse) { .in-hand { translate: -50% -160%; } }

/* Where the panels are stacked, the items are a strip just above the outline. */
@media (width < 66rem) {
  .hint, ul { order: 1; }
  ul { grid-template-columns: none; grid-auto-columns: 8.75rem; grid-auto-flow: column; }
}
