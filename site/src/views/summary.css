.summary {
  display: grid;
  grid-template-columns: 1fr 1fr 3.6fr 1.25fr;
  gap: .6rem;
  align-items: start;
}

.crowded { grid-template-columns: 1fr 1fr 1fr 3.6fr 1.25fr; }

.figure { display: grid; padding: .55rem .9rem; border-radius: var(--radius); }
.figure span { color: var(--muted-foreground); font-size: .8rem; }

.figure strong {
  color: var(--tone-color, inherit);
  font-size: 1.25rem;
  font-weight: 600;
  white-space: nowrap;
}

.payable { background: #0f6b5c; color: #fff; }
.payable span { color: #d3efe8; }

/* These sums only show once there's a payment or a recoverable level, in a row of their own. */
.standing { display: flex; grid-column: 1 / -1; justify-content: end; gap: .6rem; }

.standing .figure {
  display: flex;
  flex-wrap: wrap;
  align-items: baseline;
  column-gap: .6rem;
  padding-block: .3rem;
  border: 1px solid var(--border);
  background: var(--sheet);
}

.recoverable { --tone-color: var(--depreciation); }
.due { --tone-color: var(--paid); }
.overpaid { --tone-color: var(--limits); }

.stages small {
  display: block;
  margin-top: .2rem;
  color: var(--muted-foreground);
  text-align: center;
}

.stages :global(ul) {
  display: grid;
  grid-template-columns: repeat(3, 1fr);
  gap: .5rem;
  counter-reset: stage;
}

.stages :global(li) {
  gap: 0;
  padding: 0 .3rem;
  border: 1px solid var(--border);
  border-radius: var(--radius);
  background: var(--sheet);
}

.stages .figure { padding-inline: .3rem; counter-increment: stage; }
.stages .figure span::before { content: counter(stage) ". "; }

@media (66rem <= width < 76rem) { .crowded .figure strong { font-size: 1.05rem; } }

@media (width < 66rem) {
  .summary { grid-template-columns: repeat(3, 1fr); gap: .4rem; }
  .crowded { grid-template-columns: repeat(4, 1fr); }
  .stages { grid-area: 2 / 1 / 3 / -1; }
  .figure { padding-inline: .6rem; }
  .figure strong { font-size: clamp(.8rem, 3.4vw, 1.25rem); }
  .standing { flex-wrap: wrap; gap: .4rem; }
  .standing .figure { display: grid; flex: auto; }
}

/* On a phone, four sums take two rows, and each stage's handle goes in its corner. */
@media (width < 32rem) {
  .crowded { grid-template-columns: 1fr 1fr; }
  .crowded .stages { grid-row: 3; }
  .stages :global(li) { position: relative; }
  .stages :global(li > button) { position: absolute; inset: auto -.3rem .2rem auto; }
}
