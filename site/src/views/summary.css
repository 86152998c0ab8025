.headline { display: flex; flex-wrap: wrap; align-items: baseline; gap: 0 0.9rem; margin: 0; }
.grand-total { font-size: 2.5rem; line-height: 1.2; letter-spacing: -0.03em; }
.comparison { color: var(--muted-foreground); }
.comparison b, .balance b { color: var(--foreground); }

.kinds { display: grid; grid-template-columns: 1fr 1fr; gap: 0.5rem; }

.tile {
  display: grid;
  align-content: start;
  justify-content: stretch;
  gap: 0;
  padding: 0.5rem 0.7rem;
  border-radius: 0.5rem;
  text-align: start;
  background: color-mix(in srgb, var(--kind) 9%, transparent);
}

.tile:hover { background: color-mix(in srgb, var(--kind) 17%, transparent); }
.tile[aria-pressed="true"] { box-shadow: inset 0 0 0 2px var(--kind); }
.tile b { font-size: 1.15rem; }
.tile small { color: var(--muted-foreground); font-size: 0.75rem; }
.name { display: flex; align-items: center; gap: 0.4rem; }
.name small { margin-inline-start: auto; }

.balance { display: flex; flex-wrap: wrap; gap: 0 0.4rem; margin: 0; color: var(--muted-foreground); }
