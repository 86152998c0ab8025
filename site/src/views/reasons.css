.main-reason { margin: 0; }

header { display: flex; flex-wrap: wrap; align-items: start; justify-content: space-between; gap: 0.5rem; }
hgroup { flex: 1 1 18rem; }

.subtotals { grid-template-columns: repeat(4, minmax(0, 1fr)); gap: 0.5rem; margin: 0; break-inside: avoid; }
.subtotals div { gap: 0; padding: 0.5rem 0.7rem; border: 0; border-radius: 0.5rem; background: var(--secondary); }
.subtotals dt { font-size: 0.8125rem; }
.subtotals dd { font-size: 1.1rem; }
.subtotals :global(.estimate) { background: var(--card); }

ul { display: grid; margin: 0; padding: 0; list-style: none; }

li { margin: 0; }
details { margin: 0; padding: 0; border: 0; border-top: 1px solid var(--border); border-radius: 0; }

summary {
  display: grid;
  grid-template-columns: minmax(0, 3fr) minmax(0, 2fr) 6rem;
  align-items: center;
  gap: 0.3rem 1rem;
  margin: 0;
  padding: 0.5rem 0;
  font-weight: inherit;
  cursor: pointer;
  break-inside: avoid;
}

summary::before, summary::after { content: none; }
summary:hover b { text-decoration: underline; }

.about { position: relative; margin-inline-start: var(--indent); }
.arrow { position: absolute; inset: 0.2rem auto auto -1.25rem; color: var(--muted-foreground); }
details[open] > summary .arrow { rotate: 90deg; }

.paid { display: block; font-size: 0.8125rem; }
.part { display: flex; flex-wrap: wrap; align-items: baseline; gap: 0 0.5rem; margin-top: 0.1rem; font-size: 0.8125rem; }

.reason-list { --indent: 1.25rem; }
.folded { --indent: 2.5rem; }

.behind { max-width: 26rem; margin: 0 0 0.6rem var(--indent); font-size: 0.8125rem; }
.behind li { display: flex; align-items: baseline; justify-content: space-between; gap: 1rem; padding-block: 0.2rem; }

b { font-weight: 600; }
small { display: block; color: var(--muted-foreground); font-size: 0.78rem; }
.estimate { font-style: normal; }
strong { text-align: end; }

.track { position: relative; height: 1.1rem; }
.zero { position: absolute; inset-block: -0.35rem; border-left: 1px solid var(--input); }

.swing {
  position: absolute;
  inset-block: 0;
  border-radius: 2px;
  background: var(--paint, var(--input));
  transition: left var(--glide), width var(--glide);
}

@media (max-width: 40rem) {
  .subtotals { grid-template-columns: repeat(2, minmax(0, 1fr)); }
  summary { grid-template-columns: minmax(0, 1fr) 6rem; padding-bottom: 0.7rem; }
  .about { grid-column: 1 / -1; }
  .track { margin-inline-start: 1.25rem; }
}
