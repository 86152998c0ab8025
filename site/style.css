@import "stet/look";

@palette { color: #4059d0; gray: cool; buttons: ink }

:root {
  --direct: light-dark(#4059d0, #7c90f5);
  --inherited: light-dark(#11a394, #34c3b3);
  --unused: light-dark(#eda012, #f2b441);
  --unassigned: light-dark(#d63d62, #f2708f);
  --page-margin: max(0.75rem, 2vw, 50vw - 46rem);
  --glide: 350ms ease;
}

@media (prefers-reduced-motion: reduce) {
  :root { --glide: 0s; }
}

/* This leaves room for the top bar, whose filters wrap on a narrow screen. */
html { scroll-padding-top: 6rem; }

@media (max-width: 60rem) {
  html { scroll-padding-top: 12rem; }
}

body { background: light-dark(#f3f4f8, #0e1015); font-variant-numeric: tabular-nums; }

/* Each kind of spending has one color everywhere. Unassigned costs are striped as well. */
.kind-direct { --kind: var(--direct); --paint: var(--direct); }
.kind-inherited { --kind: var(--inherited); --paint: var(--inherited); }
.kind-unused { --kind: var(--unused); --paint: var(--unused); }
.kind-unassigned {
  --kind: var(--unassigned);
  --paint: repeating-linear-gradient(
    135deg,
    var(--unassigned) 0 3px,
    color-mix(in srgb, var(--unassigned) 45%, var(--card)) 3px 5px
  );
}

.swatch {
  display: inline-block;
  flex: none;
  width: 0.7rem;
  height: 0.7rem;
  border-radius: 3px;
  background: var(--paint);
}

/* Paper and high contrast drop backgrounds, and a swatch or a chart's shape is nothing else. */
.swatch, .painted { print-color-adjust: exact; forced-color-adjust: none; }

@media (forced-colors: active) {
  /* A bar that isn't the chosen one fades less. */
  :root { --dimmed: 0.7; }

  /* The look gives a chosen button a pair of colors, and our own styles would replace just one. */
  :is(.plain, .link)[aria-pressed="true"]:not(.painted) {
    forced-color-adjust: auto;
    color: ButtonText;
    background: ButtonFace;
    &:not(:focus-visible) { outline: 3px solid Highlight; outline-offset: -1px; }
  }
}

.dashboard, .band { display: grid; grid-template-columns: minmax(0, 1fr); gap: 0.9rem; }
.dashboard { padding: 0.9rem var(--page-margin) 3rem; }
.preface { display: flex; flex-wrap: wrap; align-items: center; justify-content: space-between; gap: 0.5rem; }
.totals { display: grid; gap: 0.35rem; outline: none; }

.panel {
  display: flex;
  flex-direction: column;
  gap: 0.75rem;
  min-width: 0;
  padding: 1rem 1.15rem;
  background: var(--card);
  border: 1px solid var(--border);
  border-radius: 0.8rem;
}

/* Only the long lists run on from one sheet of paper to the next. */
.panel:not(.reasons, .charges) { break-inside: avoid; }

.panel h2 { margin: 0; font-size: 1rem; }
.panel hgroup p, .note { margin: 0; color: var(--muted-foreground); font-size: 0.8125rem; }

.floating-panel { white-space: pre-line; }

.lists { grid-template-columns: repeat(auto-fit, minmax(17rem, 1fr)); }

@media (min-width: 72rem) {
  .spread { grid-template-columns: 19rem minmax(0, 1fr); }
  .spread .lists { grid-template-rows: 8.5fr 10.5fr; }
  .findings { grid-template-columns: minmax(0, 1fr) 27rem; }
  .findings .lists { align-self: start; }
  .overview { grid-template-columns: minmax(0, 3fr) minmax(0, 4fr); }
}
