.workbench {
  display: grid;
  flex: 1;
  gap: .75rem;
  grid-template-columns: minmax(0, 1fr);
  min-height: 0;
}

.middle { --amount-width: 5.6rem; container-type: inline-size; height: 70dvh; overflow: hidden; }

header {
  display: flex;
  flex-wrap: wrap;
  align-items: center;
  gap: .5rem;
  padding: .6rem .75rem .2rem;
}

header small { color: var(--muted-foreground); }

@media (min-width: 66rem) {

  .workbench {
    grid-template: minmax(0, 1fr) / clamp(13.5rem, 17vw, 16rem) minmax(0, 1fr) var(--details-width);
  }

  .middle { height: auto; }
}
