.items { --background: var(--sheet); gap: .6rem; padding: .7rem .75rem; }
.schedule { flex: 1; min-height: 0; max-height: 100dvh; }
.place { display: block; color: var(--muted-foreground); font-size: .72rem; white-space: normal; }
.replacement { display: block; color: var(--paid); font-size: .72rem; }
.replacement.awaited { color: var(--depreciation); }
.taken { color: var(--tone-color); }
