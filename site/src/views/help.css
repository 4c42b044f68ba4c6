.help { width: min(56rem, 100vw - 2rem); max-width: none; }
header { display: flex; align-items: center; justify-content: space-between; }
.pages { display: flex; flex-wrap: wrap; align-items: start; gap: 0.5rem 2rem; }
.pages > div { flex: 3 1 22rem; }
.pages > :global(dl) { flex: 2 1 15rem; }
p, ol { margin: 0 0 0.75rem; color: #cfc4b2; }
b { color: var(--glow); }
