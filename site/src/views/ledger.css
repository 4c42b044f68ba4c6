.inherited { color: var(--inherited); }
.fresh { color: var(--fresh); }
.grade { color: var(--verdict); }
