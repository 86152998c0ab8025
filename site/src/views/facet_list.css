.facet-list { gap: 0.3rem; }
.facet-list > div { display: grid; flex: 1; }
header { display: flex; align-items: baseline; justify-content: space-between; }

button {
  display: grid;
  grid-template-columns: 1fr auto minmax(4.9rem, auto);
  align-content: center;
  align-items: baseline;
  gap: 0.1rem 0.3rem;
  width: calc(100% + 1rem);
  max-width: none;
  margin-inline: -0.5rem;
  padding: 0.2rem 0.5rem 0.35rem;
  border-radius: 0.4rem;
  text-align: start;
}

button > :global(.bar) { grid-column: 1 / -1; }
button:hover { background: var(--secondary); }
button[aria-pressed="true"] { background: var(--selected); font-weight: 600; }
.has-choice [aria-pressed="false"] :global(.bar) { opacity: var(--dimmed, 0.35); }

small { color: var(--muted-foreground); font-size: 0.72rem; }
b { font-weight: 600; text-align: end; }
