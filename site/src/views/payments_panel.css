aside { flex: none; gap: .7rem; padding: .9rem 1rem 1rem; }

ul { margin: 0; padding: 0; outline: 0; font-size: .875rem; list-style: none; }

li {
  display: grid;
  grid-template-columns: minmax(0, 1fr) auto;
  gap: .2rem .75rem;
  margin: 0;
  padding-block: .5rem;
  border-top: 1px solid var(--border);
  overflow-wrap: anywhere;
}

li small, li .row { grid-column: 1 / -1; }
li small { color: var(--muted-foreground); }
