.plan { display: flex; flex-wrap: wrap; align-items: baseline; justify-content: space-between; gap: 0.2rem 0.5rem; }
.plan button { color: inherit; font-weight: 600; }
small { color: var(--muted-foreground); font-size: 0.78rem; }
.more-idle { width: 100%; }

.strip { display: flex; gap: 2px; width: 100%; height: 2rem; }
.strip span { flex: 1; border-radius: 3px 3px 0 0; background: var(--secondary); }
