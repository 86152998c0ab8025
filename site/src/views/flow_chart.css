header, .legend { display: flex; flex-wrap: wrap; align-items: start; gap: 0.3rem 0.9rem; }
header { justify-content: space-between; }
.empty { margin: auto; }

.scroller { margin-block: auto; padding-top: 1.4rem; overflow: auto hidden; }
.chart { position: relative; min-width: 43rem; margin-inline: 1.6rem 1.4rem; }
svg { display: block; width: 100%; height: 100%; }

path { fill: var(--kind); transition: d var(--glide); }
.ribbon { opacity: 0.09; }
.ribbon:hover { opacity: 0.8; }
.lit { opacity: 0.3; pointer-events: none; }
.following .lit, .kind-unused .lit, .kind-unassigned .lit { opacity: 0.6; }

.heading {
  position: absolute;
  top: -1.3rem;
  translate: -50%;
  color: var(--muted-foreground);
  font-size: 0.7rem;
  font-weight: 600;
  letter-spacing: 0.07em;
  text-transform: uppercase;
  white-space: nowrap;
}

.stop {
  position: absolute;
  width: 9px;
  min-width: 0;
  min-height: 2px;
  margin-left: -4.5px;
  padding: 0;
  border-radius: 2px;
  background: var(--paint, light-dark(#333b55, #c9cfe6));
  transition: top var(--glide), height var(--glide);
}

.tag {
  position: absolute;
  top: 50%;
  left: calc(100% + 3px);
  translate: 0 -50%;
  padding: 0.15rem 0.35rem;
  border-radius: 0.3rem;
  background: color-mix(in srgb, var(--card) 84%, transparent);
  font-size: 0.78rem;
  line-height: 1.2;
  text-align: left;
  white-space: nowrap;
}

.tag b { font-weight: 600; }
.tag small { color: inherit; font-size: 0.75rem; opacity: 0.8; }
.stop-service .tag, .stop-intake .tag { right: calc(100% + 3px); left: auto; text-align: right; }
.stop-service small, .stop-payer small { display: block; }
.stop:hover .tag, .stop[aria-pressed="true"] .tag { background: var(--foreground); color: var(--card); }

/* Paper can't scroll, so the chart narrows, and leaves room for the labels at each end. */
@media print {
  .scroller { overflow: visible; break-inside: avoid; }
  .chart { min-width: 0; margin-inline: 3rem 2rem; }
  .narrow-only { display: none; }
}
