p { margin: 0; color: #cfc4b2; }

.links { display: flex; flex-wrap: wrap; gap: 0.35rem 0; margin: 0; padding: 0; list-style: none; }
li { position: relative; margin: 0; padding: 0.15rem 0.5rem; border: 1px solid var(--inherited); border-radius: 0.4rem; white-space: nowrap; }
/* The room for a link's arrow is in its margin, so that it has some at the start of a line too. */
li + li { margin-left: 1.1rem; }
.then { position: absolute; left: -0.75rem; color: var(--muted-foreground); }
.then::before { content: "›"; }
small { color: var(--inherited); font-variant-numeric: tabular-nums; }
.own { border-color: var(--fresh); }
.own small { color: var(--fresh); }
