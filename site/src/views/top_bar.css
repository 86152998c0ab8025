.top-bar {
  position: sticky;
  top: 0;
  z-index: 10;
  display: flex;
  flex-wrap: wrap;
  align-items: center;
  gap: 0.5rem 1.5rem;
  padding: 0.65rem var(--page-margin);
  background: var(--card);
  border-bottom: 1px solid var(--border);
}

h1 { display: flex; align-items: center; gap: 0.5rem; margin: 0; font-size: 1.1rem; }
h1 :global(svg) { width: 1.4rem; height: 1.4rem; color: var(--direct); }

.filters { display: flex; flex-wrap: wrap; align-items: center; gap: 0.4rem; outline: none; }
.filter-chip { border-radius: 1rem; print-color-adjust: exact; }

@media (max-width: 40rem) {
  /* The title scrolls away, and the months and filters stay. */
  .top-bar { top: -2.1rem; }
  h1, .segmented { width: 100%; }
  .segmented button { flex: 1; }
}
