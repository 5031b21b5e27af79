.column-heads {
  display: flex;
  gap: .5rem;
  padding: .4rem .5rem .4rem .75rem;
  overflow: hidden;
  flex: none;
  scrollbar-gutter: stable;
  border-bottom: 1px solid var(--border);
  color: var(--muted-foreground);
  font-size: .75rem;
}

.column-heads span { min-width: var(--amount-width); text-align: end; }
.column-heads span:first-child { flex: 1; text-align: start; }

.outline { flex: 1; min-height: 0; border: 0; background: none; scrollbar-gutter: stable; }

/* A line runs down beside each row for every level that it's inside. */
.outline :global(.tree-row) {
  height: 2.1rem;
  border-radius: 0;
  background-image: repeating-linear-gradient(90deg, transparent 0 13px, var(--border) 13px 15px, transparent 15px 16px);
  background-repeat: no-repeat;
  background-size: calc(var(--depth) * 16px) 100%;
}

.outline :global(.tree-row[aria-expanded]:not([aria-selected="true"])) {
  background-color: color-mix(in srgb, var(--paper) 70%, transparent);
}

.outline :global(.tree-row:has(.drop-target)) { box-shadow: inset 0 0 0 2px var(--paid); }

@container (max-width: 28rem) { .column-heads span:nth-child(2) { display: none; } }
