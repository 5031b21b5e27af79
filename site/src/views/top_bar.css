.top-bar { display: flex; align-items: center; gap: .6rem; padding-block: .7rem; }
h1 { margin: 0; font-size: clamp(1rem, 4vw, 1.35rem); white-space: nowrap; }
.row { --gap: .15rem; flex-wrap: nowrap; margin-inline-start: auto; }

.mark { flex: none; width: 1.8rem; fill: none; stroke: var(--paid); stroke-width: 2.6; }
.mark path:nth-child(2) { stroke: var(--depreciation); }
.mark path:nth-child(3) { stroke: var(--limits); }

.top-bar :global([role="tablist"]) { margin: 0 0 0 1.5rem; border: 0; box-shadow: none; }

@media (max-width: 50rem) {
  .top-bar { flex-wrap: wrap; row-gap: 0; }
  h1 { flex: 1; line-height: 1; white-space: normal; }
  .top-bar :global([role="tablist"]) { order: 1; width: 100%; margin: 0; }
}
