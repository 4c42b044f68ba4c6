.masthead { display: flex; flex-wrap: wrap; align-items: center; gap: 0.5rem 1.5rem; }
.controls { display: flex; flex-wrap: wrap; align-items: center; gap: 0.35rem; margin-inline-start: auto; }
.sound.is-off { border: 1px solid var(--brass); color: var(--glow); }
.by-ear { margin-inline-end: 0.75rem; white-space: nowrap; }

@media (max-width: 46rem) {
  .masthead { justify-content: space-between; column-gap: 0.5rem; }
  .controls { flex: 1 0 100%; }
  .by-ear { margin-inline-end: auto; }
  .ghost .words { position: absolute; clip-path: inset(50%); width: 1px; overflow: hidden; }
}
