.coach { display: flex; align-items: center; gap: 0.4rem 0.75rem; padding-inline-start: 0.75rem; border-inline-start: 3px solid var(--brass); }
.saying { flex: 1; }
p { margin: 0; color: #cfc4b2; font-size: 0.875rem; line-height: 1.4; }
strong { color: var(--foreground); font-size: 1.05rem; }
.offers { display: grid; gap: 0.25rem; }
button { white-space: nowrap; }

@media (max-width: 46rem) {
  .coach { flex-direction: column; align-items: start; }
  .offers { display: flex; flex-wrap: wrap; }
}
