footer {
  display: grid;
  grid-template-columns: repeat(auto-fit, minmax(16rem, 1fr));
  gap: 1rem 2.5rem;
  padding: 1rem 1.15rem 0;
}

h2 { margin: 0 0 0.2rem; font-size: 0.875rem; }
p { margin: 0; color: var(--muted-foreground); }
