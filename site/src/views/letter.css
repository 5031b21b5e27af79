.beside { display: flex; flex-direction: column; gap: .75rem; min-height: 0; overflow: auto; }
aside { flex: none; gap: .9rem; padding: .9rem 1rem 1rem; }
aside p { margin: 0; }

.letter { display: block; padding: 2.2rem 1rem; overflow-wrap: anywhere; }
.letter > * { max-width: 46rem; margin-inline: auto; }
.letter :is(h2, h3) { font-family: var(--font-heading); }

hgroup {
  margin-bottom: 1.2rem;
  padding-bottom: 1rem;
  border-bottom: 3px double var(--border);
  text-align: center;
}

.letter hgroup h2 { font-size: 1.8rem; }

.opening {
  margin-block: .7rem;
  font-family: var(--font-heading);
  font-size: 1.1rem;
  line-height: 1.5;
}

h3 {
  margin: 1.8rem 0 .7rem;
  padding-bottom: .25rem;
  border-bottom: 1px solid var(--foreground);
  font-size: 1.15rem;
  break-after: avoid;
}

h4 { margin: 0 0 .3rem; font-family: var(--font-sans); font-size: .9rem; }

.accounts {
  display: grid;
  grid-template-columns: repeat(auto-fill, minmax(min(19rem, 100%), 1fr));
  gap: 1rem;
}

.accounts > div, .payments { break-inside: avoid; }

.kept header { display: flex; flex-wrap: wrap; align-items: center; gap: .5rem; margin-bottom: .75rem; }
.kept header p { flex: 1 1 16rem; margin: 0; font-weight: 600; }

@media screen { .kept { width: 54rem; max-width: calc(100vw - 1rem); padding: .75rem; } }
@media screen and (width < 66rem) { .beside { order: -1; } }

@media print {
  .beside, .kept header, .with-details:has(~ .kept) { display: none; }
  .letter { padding: 0; overflow: visible; border: 0; background: none; }
}
