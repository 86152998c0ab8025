.bar { display: flex; width: 100%; height: 0.4rem; }
.upright { flex-direction: column-reverse; height: 100%; }

i { flex-shrink: 0; background: var(--paint); transition: flex-basis var(--glide); }
i:last-child { border-radius: 0 3px 3px 0; }
.upright i:last-child { border-radius: 3px 3px 0 0; }

/* An unassigned cost stays visible however small it is. */
.kind-unassigned { min-width: 2px; min-height: 2px; }
