.bar {
  display: flex;
  height: .4rem;
  overflow: hidden;
  border-radius: 1rem;
  background: var(--muted);
}

.bar > span { background: var(--tone-color); transition: width .35s; }

.vessel {
  height: .7rem;
  padding: 1px;
  border: 1px solid var(--muted-foreground);
  border-radius: 3px;
  background: none;
}

.vessel > .tone-earlier {
  background: repeating-linear-gradient(135deg, var(--earlier) 0 2px, transparent 2px 4px);
}

.usage { display: block; color: var(--muted-foreground); font-size: .7rem; line-height: 1.4; }
.usage.over { color: var(--limits); }

@media (prefers-reduced-motion) { .bar > span { transition: none; } }
