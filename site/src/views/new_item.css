form { margin-top: auto; padding-top: .75rem; border-top: 1px solid var(--border); }
form > button { width: 100%; margin: 0; }
