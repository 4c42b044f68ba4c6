p { margin: 0; }
.progress { color: var(--muted-foreground); font-size: 0.8rem; }

.references { display: flex; flex-wrap: wrap; align-items: center; gap: 0.25rem; color: var(--muted-foreground); font-size: 0.85rem; }
.references button { padding-inline: 0.5rem; }
.references button[aria-pressed="true"] { background: var(--brass); color: #15100b; }

footer { display: flex; flex-wrap: wrap-reverse; align-items: center; gap: 0.35rem; margin-top: auto; }
footer button { white-space: nowrap; }
footer button:last-of-type { flex: 1; max-width: 20rem; }
/* This stands beside the buttons if there's room, and otherwise above them. */
.obstacles { flex: 1 1 14rem; color: var(--glow); font-size: 0.8rem; line-height: 1.3; }

.result { display: grid; gap: 0.5rem; }
.verdict { color: var(--verdict); font: 500 2rem/1.1 var(--font-heading); }
dl { display: grid; gap: 0.2rem; margin: 0; }
dl > div { display: flex; justify-content: space-between; }
dt, dd { margin: 0; color: inherit; font-variant-numeric: tabular-nums; }
.inherited { color: var(--inherited); }
.fresh { color: var(--fresh); }
.total { padding-top: 0.2rem; border-top: 1px solid #4a3e2e; }
.remark { color: #cfc4b2; font-size: 0.875rem; }

/* Above the lever, the card keeps one height, so that new advice doesn't move the buttons below. */
@media (max-width: 70rem) { .job { min-height: 16rem; } }
@media (max-width: 46rem) { .job { min-height: 19.5rem; } }
