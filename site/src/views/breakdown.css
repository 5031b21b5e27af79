.breakdown {
  display: grid;
  grid-template-columns: minmax(0, 1fr);
  gap: .4rem;
  margin: 0;
  padding: .75rem;
  border-radius: var(--radius);
  background: var(--paper);
  font-size: .875rem;
}

.breakdown > div {
  display: grid;
  grid-template-columns: minmax(0, 1fr) auto;
  column-gap: .75rem;
  color: var(--tone-color, inherit);
}

dt, dd {
  margin: 0;
  color: inherit;
  font-size: inherit;
  font-weight: inherit;
  overflow-wrap: anywhere;
}

.reason {
  grid-column: 1 / -1;
  color: var(--muted-foreground);
  font-size: .78rem;
  font-weight: normal;
  line-height: 1.35;
}

.total { padding-top: .4rem; border-top: 1px solid var(--border); font-weight: 600; }
