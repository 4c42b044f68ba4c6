.scope { justify-content: space-between; }
/* The header never wraps as its figures change, since that would move the lever under her hand. */
header { display: flex; justify-content: space-between; gap: 0.25rem 1rem; }
hgroup { min-width: 0; }
hgroup p { overflow: hidden; text-overflow: ellipsis; white-space: nowrap; margin: 0; color: var(--muted-foreground); font-size: 0.875rem; }

.figures { display: flex; gap: 1.5rem; margin: 0 0 0 auto; text-align: end; }
.figures > div { display: block; }
dt { color: var(--muted-foreground); font-size: 0.75rem; }
dd { margin: 0; font-size: 1.4rem; line-height: 1.25; font-variant-numeric: tabular-nums; white-space: nowrap; }
.aim { color: var(--aim); }
.rate { color: var(--glow); font-weight: 600; }

.count { display: flex; align-items: center; gap: 0.75rem; }
.count button { flex: none; touch-action: manipulation; }
.count p { margin: 0; color: #cfc4b2; font-size: 0.85rem; font-variant-numeric: tabular-nums; }

@media (max-width: 46rem) {
  header { flex-direction: column; }
  .figures { justify-content: space-between; margin: 0; }
  .figures > :first-child:not(:last-child) { text-align: start; }
  .figures > :last-child { margin-inline-start: auto; }
  .count p { min-height: 2lh; }
}
