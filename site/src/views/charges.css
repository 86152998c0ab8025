header { display: flex; flex-wrap: wrap; align-items: center; justify-content: space-between; gap: 0.5rem; }
.charges { --background: var(--card); }
.row-link { color: var(--primary-text); font-weight: 600; }
.listed { margin: 0; text-align: end; }
