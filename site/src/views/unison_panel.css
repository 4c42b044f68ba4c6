.panel.unison { grid-column: 1 / -1; flex-flow: row wrap; align-items: center; gap: 0.6rem 1.5rem; padding-block: 0.6rem; }
h3 { margin: 0; font-family: var(--font-sans); font-size: 0.95rem; font-weight: 600; }
p { margin: 0; color: #cfc4b2; font-size: 0.85rem; font-variant-numeric: tabular-nums; }

.trial { display: grid; flex: 0 0 10rem; gap: 0.25rem; }
.refusal { color: var(--glow); font-size: 0.8rem; line-height: 1.3; }

.outcome { flex: 1 1 20rem; }
.outcome span { white-space: nowrap; }
.inherited { color: var(--inherited); }
.fresh { color: var(--fresh); }
