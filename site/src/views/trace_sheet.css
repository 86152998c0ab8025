.trace { width: min(46rem, 100vw); max-width: 100vw; }
.sheet-body { display: grid; grid-template-columns: minmax(0, 1fr); gap: 0.7rem; }
header { display: flex; align-items: start; justify-content: space-between; gap: 1rem; }
h2, h3, p { margin: 0; }

.adoption {
  display: grid;
  grid-template-columns: minmax(0, 1fr) auto;
  align-items: center;
  gap: 1rem;
  padding: 0.5rem 0.7rem;
  border-radius: 0.5rem;
  background: var(--secondary);
}

.days { display: flex; gap: 2px; height: 5rem; margin-bottom: 1.1rem; }
.day { position: relative; flex: 1; min-width: 0; height: auto; padding: 0; border-radius: 3px; }
.day > span { position: absolute; inset: auto 0 0; border-radius: 3px 3px 0 0; background: var(--accent); }
.day small { position: absolute; top: 100%; left: 50%; translate: -50%; font-size: 0.65rem; white-space: nowrap; }
.dimmed:not(:hover) > span { opacity: var(--dimmed, 0.35); }

.route { padding-block: 0.2rem; }
.route small { display: block; color: var(--muted-foreground); font-weight: 400; }

@media (forced-colors: active) {
  .day { border: 0; }
}

@media (max-width: 40rem) {
  .day:not(:nth-child(3n + 1)) small { display: none; }
}
