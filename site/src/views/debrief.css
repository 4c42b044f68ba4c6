.debrief { display: grid; grid-template-columns: minmax(0, 1fr); gap: 0.75rem; }

.summary { flex-flow: row wrap; align-items: center; justify-content: space-between; gap: 0.75rem 2rem; }
hgroup { flex: 1 1 26rem; }
hgroup p, dt { margin: 0; color: var(--muted-foreground); font-size: 0.8rem; }
.summary h2 { font-size: 1.45rem; text-wrap: pretty; }
dl { display: flex; flex-wrap: wrap; gap: 0.5rem 1.75rem; margin: 0; }
dl > div { display: block; }
dd { margin: 0; color: var(--glow); font-size: 1.4rem; font-variant-numeric: tabular-nums; }

.waiting { align-items: center; padding-block: 5rem; text-align: center; }
.waiting p { max-width: 28rem; margin: 0; color: #cfc4b2; }

.pictures { display: grid; grid-template-columns: minmax(0, 2fr) minmax(0, 3fr); gap: 0.75rem; }
.build-up { display: grid; grid-template: 1fr auto / minmax(0, 1fr); gap: 0.75rem; }

@media (max-width: 56rem) { .pictures { grid-template-columns: minmax(0, 1fr); } }
@media (max-width: 34rem) { dl { display: grid; grid-template-columns: auto auto; } }
