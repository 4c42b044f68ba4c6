.masthead { display: flex; flex-wrap: wrap; align-items: center; gap: 0.5rem 1.5rem; }
.controls { display: flex; flex-wrap: wrap; align-items: center; gap: 0.35rem; margin-inline-start: auto; }
.sound.is-off { border: 1px solid var(--brass); color: var(--glow); }
.by-ear { margin-inline-end: 0.75rem; white-space: nowrap; }
