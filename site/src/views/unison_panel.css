/* Each row has room for all that it may say, so that the piano below it keeps still. */
.panel.unison {
  grid-column: 1 / -1;
  display: grid;
  grid-template: minmax(4.5rem, auto) / minmax(0, 8fr) 10rem minmax(0, 7fr);
  gap: 0.6rem 1.5rem;
  padding-block: 0.6rem;
}
h3 { margin: 0; font-family: var(--font-sans); font-size: 0.95rem; font-weight: 600; }
p { margin: 0; color: #cfc4b2; font-size: 0.85rem; font-variant-numeric: tabular-nums; }

.trial { display: grid; align-content: center; gap: 0.25rem; }
.refusal { color: var(--glow); font-size: 0.8rem; line-height: 1.3; }

.outcome { align-content: center; }
.outcome span { white-space: nowrap; }
.inherited { color: var(--inherited); }
.fresh { color: var(--fresh); }

@media (max-width: 70rem) {
  .panel.unison { grid-template: minmax(4.5rem, auto) minmax(4.25rem, auto) / minmax(0, 1fr) 10rem; }
  .outcome { grid-column: 1 / -1; align-content: start; }
}

@media (max-width: 46rem) {
  .panel.unison { grid-template: minmax(6.5rem, auto) minmax(2.75rem, auto) minmax(6.75rem, auto) / minmax(0, 1fr); }
  .trial { grid-template-columns: auto 1fr; align-items: center; gap: 0.75rem; }
}
