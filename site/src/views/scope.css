.scope { justify-content: space-between; }
header { display: flex; flex-wrap: wrap; justify-content: space-between; gap: 0.25rem 1rem; }
hgroup p { margin: 0; color: var(--muted-foreground); font-size: 0.875rem; }

.figures { display: flex; gap: 1.5rem; margin: 0 0 0 auto; text-align: end; }
.figures > div { display: block; }
dt { color: var(--muted-foreground); font-size: 0.75rem; }
dd { margin: 0; font-size: 1.4rem; line-height: 1.25; font-variant-numeric: tabular-nums; white-space: nowrap; }
.aim { color: var(--aim); }
.rate { color: var(--glow); font-weight: 600; }

.count { display: flex; align-items: center; gap: 0.75rem; }
.count button { flex: none; touch-action: manipulation; }
.count p { margin: 0; color: #cfc4b2; font-size: 0.85rem; font-variant-numeric: tabular-nums; }
