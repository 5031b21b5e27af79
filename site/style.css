@import "stet/look";

@palette { color: #0f6b5c; gray: warm }

/* Each kind of amount has one color, wherever it's shown. */
:root {
  --font-heading: "Iowan Old Style", "Palatino Linotype", Charter, Georgia, serif;
  --details-width: clamp(19.5rem, 25vw, 23rem);
  --paper: light-dark(#f6f3ec, #151412);
  --sheet: light-dark(#fffefb, #1f1d1a);
  --paid: light-dark(#0f7564, #56c7b0);
  --adjustment: light-dark(#1f66b3, #7db7f5);
  --depreciation: light-dark(#9c6408, #e5b04f);
  --deductibles: light-dark(#6552c0, #ab9df5);
  --limits: light-dark(#bf3f2c, #f58c78);
  --earlier: light-dark(#5b6b7d, #97a8bb);
}

.tone-paid { --tone-color: var(--paid); }
.tone-adjustment { --tone-color: var(--adjustment); }
.tone-depreciation { --tone-color: var(--depreciation); }
.tone-deductibles { --tone-color: var(--deductibles); }
.tone-limits { --tone-color: var(--limits); }
.tone-earlier { --tone-color: var(--earlier); }
.tone-unfiled { --tone-color: var(--muted-foreground); }

html, body { background: var(--paper); font-variant-numeric: tabular-nums; }

.app {
  display: flex;
  flex-direction: column;
  max-width: 104rem;
  margin-inline: auto;
  padding: 0 clamp(.6rem, 2vw, 1.25rem) 1rem;
}

.app > main { display: flex; flex: 1; flex-direction: column; gap: .75rem; min-height: 0; }

/* A wide window holds the whole desk, and each panel scrolls by itself. */
@media screen and (min-width: 66rem) { .app { height: 100dvh; min-height: 36rem; } }

.panel {
  display: flex;
  flex-direction: column;
  min-height: 0;
  overflow: auto;
  border: 1px solid var(--border);
  border-radius: calc(var(--radius) * 1.5);
  background: var(--sheet);
}

.panel h2 { margin: 0; font-size: 1.1rem; }

.fields { display: grid; grid-template-columns: 1fr 1fr; gap: .6rem; align-items: end; }
.fields label { gap: .2rem; min-width: 0; font-size: .8rem; }
.fields :is(input, select) { width: 100%; min-width: 0; }
.fields .whole-row { grid-column: 1 / -1; }

.fields .thirds {
  display: grid;
  grid-template-columns: 1.2fr 1fr 1.3fr;
  gap: .6rem;
  align-items: end;
}

.fields input[aria-invalid="true"] { border-color: var(--limits); }

/* The Items table's sums stand closer than data_table's, so that all six fit a 1,280-pixel window.
   In a narrow one its rows are cards, whose padding holds their labels. */
@media (min-width: 75rem) {
  .schedule table { min-width: 848px; }
  .schedule .numeric { padding-inline-start: 0; }
}

.screen, .with-details {
  display: grid;
  flex: 1;
  gap: .75rem;
  grid-template-columns: minmax(0, 1fr);
  min-height: 0;
  margin: 0;
  padding: 0;
}

@media screen and (min-width: 66rem) {
  .screen { grid-template-rows: minmax(0, 1fr); }
  .with-details { grid-template: minmax(0, 1fr) / minmax(0, 1fr) var(--details-width); }
}

/* A printed statement is just the letter. */
@media print {
  html, body { background: none; }
  .app, .app > main, .screen, .with-details { display: block; }
  .app:has(.letter) :is(.top-bar, .summary) { display: none; }
}
