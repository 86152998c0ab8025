ul { display: flex; flex-wrap: wrap; gap: 0.35rem 1.25rem; margin: 0; padding: 0; list-style: none; }
li { display: flex; align-items: baseline; gap: 0.4rem; margin: 0; }
