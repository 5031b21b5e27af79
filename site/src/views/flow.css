.river { --caption-width: min(21rem, 48%); padding: .8rem 1rem; }
.hint { margin: .1rem 0 .7rem; color: var(--muted-foreground); font-size: .8rem; }

.band {
  display: grid;
  flex: 1 0 auto;
  grid-template-columns: var(--caption-width) minmax(0, 1fr);
  border-top: 1px solid var(--border);
}

.end-band { flex-grow: 0; }

.caption {
  display: flex;
  flex-wrap: wrap;
  align-content: center;
  justify-content: space-between;
  column-gap: .5rem;
  padding: .3rem 1rem .3rem 0;
  color: var(--tone-color, inherit);
  font-size: .875rem;
  line-height: 1.3;
}

.caption b { font-weight: 600; overflow-wrap: anywhere; }

.caption small {
  width: 100%;
  color: var(--muted-foreground);
  font-size: .72rem;
  line-height: 1.25;
}

.water { position: relative; }
svg { position: absolute; inset: -1px 0 0; width: 100%; height: calc(100% + 1px); }

path {
  fill: var(--paid);
  fill-opacity: .14;
  stroke: var(--sheet);
  stroke-width: .6;
  vector-effect: non-scaling-stroke;
  cursor: pointer;
  transition: d .45s, fill-opacity .2s;
}

path.followed { fill-opacity: .45; }
path.cut { fill: var(--tone-color); fill-opacity: .25; }
path.cut.followed, .tone-paid path.followed, path:hover { fill-opacity: .9; }

.sources {
  display: grid;
  flex: none;
  grid-template-columns: minmax(0, 1fr);
  row-gap: 2px;
  margin: 3px 0 0 var(--caption-width);
}

.sources button {
  display: block;
  grid-column: 1;
  min-width: 0;
  min-height: 0;
  padding: 1px 0;
  overflow: hidden;
  border-inline: 1px solid var(--sheet);
  border-radius: 0 0 6px 6px;
  background: color-mix(in srgb, var(--paid) 14%, var(--sheet));
  font-size: .72rem;
  text-align: center;
  text-overflow: ellipsis;
  white-space: nowrap;
}

.sources button[aria-pressed="true"] { background: var(--paid); color: var(--sheet); }

@media (prefers-reduced-motion) { path { transition: none; } }
