.entry { display: flex; flex: 1; align-items: center; gap: .5rem; min-width: 0; }

.words { display: flex; flex: 1; align-items: baseline; gap: .5rem; min-width: 0; }
.words > * { overflow: hidden; text-overflow: ellipsis; white-space: nowrap; }
.words b { font-weight: inherit; }
.words small { flex: 1; color: var(--muted-foreground); font-size: .75rem; }
.level b, .level .paid { font-weight: 600; }

.words .replacement { flex: none; color: var(--paid); }
.words .set-by-hand { flex: none; color: var(--adjustment); }
.words .awaited { color: var(--depreciation); }

.earlier { align-items: center; gap: .4rem; color: var(--earlier); }
.earlier b { font-style: italic; }

.gauge { flex: none; width: 8.5rem; }
.amount { flex: none; min-width: var(--amount-width); text-align: end; }
.claimed { color: var(--muted-foreground); }

@container (max-width: 45rem) {
  .level .words, .words:has(.replacement, .set-by-hand) { display: grid; gap: 0; }
  .level .words > *, .words:has(.replacement, .set-by-hand) > * { line-height: 1.15; }
  .words:has(.set-by-hand + .replacement) { grid-template-columns: auto 1fr; column-gap: .4rem; }
  .words:has(.set-by-hand + .replacement) b { grid-column: 1 / -1; }
  .words small { font-size: .7rem; }
  .earlier small { flex: none; }
}

@container (max-width: 34rem) { .gauge { display: none; } }
@container (max-width: 28rem) { .claimed { display: none; } }
