header { display: flex; flex-wrap: wrap; align-items: center; justify-content: space-between; gap: 0.5rem; }
.charges :global(tr) { --row-background: var(--card); }
.charges :global(tbody tr:hover) { --row-background: var(--secondary); }
.row-link { color: var(--primary-text); font-weight: 600; white-space: nowrap; }
.listed { margin: 0; text-align: end; }
