.main-reason { margin: 0; }

ul { display: grid; margin: 0; padding: 0; list-style: none; }

li {
  display: grid;
  grid-template-columns: minmax(0, 3fr) minmax(0, 2fr) 6rem;
  align-items: center;
  gap: 0.3rem 1rem;
  margin: 0;
  padding-block: 0.5rem;
  border-top: 1px solid var(--border);
}

b { font-weight: 600; }
small { display: block; color: var(--muted-foreground); font-size: 0.78rem; }
strong { text-align: end; }

.track { position: relative; height: 1.1rem; }
.zero { position: absolute; inset-block: -0.35rem; border-left: 1px solid var(--input); }

.swing {
  position: absolute;
  inset-block: 0;
  border-radius: 2px;
  background: var(--paint, var(--input));
  transition: left var(--glide), width var(--glide);
}

@media (max-width: 40rem) {
  li { grid-template-columns: minmax(0, 1fr) 6rem; }
  li > div { grid-column: 1 / -1; }
}
