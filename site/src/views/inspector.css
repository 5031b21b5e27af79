.inspector { gap: .75rem; padding: .6rem 1rem 1rem; }

header {
  display: flex;
  flex: none;
  align-items: center;
  justify-content: space-between;
  min-height: 2rem;
}
