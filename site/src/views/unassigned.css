button {
  display: grid;
  grid-template-columns: auto 1fr auto;
  align-items: center;
  gap: 0 0.5rem;
  width: calc(100% + 1rem);
  max-width: none;
  margin-inline: -0.5rem;
  padding: 0.3rem 0.5rem;
  border-radius: 0.4rem;
  text-align: start;
}

button:hover { background: var(--secondary); }
span { font-weight: 600; }
small { grid-column: 2 / -1; color: var(--muted-foreground); font-size: 0.78rem; }
