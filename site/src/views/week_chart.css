.plot { position: relative; display: flex; flex: 1; min-height: 11rem; margin: 0.5rem 0 1.3rem 2.9rem; }
.tick { position: absolute; inset-inline: 0; border-top: 1px solid var(--border); }
.tick span, .month { position: absolute; color: var(--muted-foreground); font-size: 0.75rem; }
.tick span { right: calc(100% + 0.4rem); translate: 0 -50%; }
.month { top: calc(100% + 0.25rem); left: 10%; white-space: nowrap; }

.week { position: relative; flex: 1; min-width: 0; height: auto; padding: 0; border-radius: 4px 4px 0 0; }
.week :global(.bar) { position: absolute; inset: 0 10%; width: 80%; opacity: var(--dimmed, 0.42); }
.in-period :global(.bar), .week:hover :global(.bar) { opacity: 1; }
.week:hover, .week[aria-pressed="true"] { background: color-mix(in srgb, var(--direct) 10%, transparent); }

@media (forced-colors: active) {
  /* The border that a button gets here would look like a bar. */
  .week { border: 0; }
}
