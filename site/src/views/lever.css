.lever { justify-content: space-between; }
fieldset { display: grid; gap: 0.6rem; margin: 0; padding: 0; border: 0; }

.handle { width: 100%; max-width: 20rem; margin-inline: auto; cursor: ew-resize; touch-action: pan-y; user-select: none; }
.handle.is-locked { cursor: default; opacity: 0.45; }
.sweep { fill: none; stroke: #6d5a3a; stroke-width: 7; stroke-dasharray: 1 8.2; }
text { fill: var(--muted-foreground); font-size: 20px; text-anchor: middle; }
.hint { font-size: 12px; }
.bushing { fill: #7c5e24; stroke: #b08c3e; stroke-width: 2; }
.foot { stroke: var(--fresh); stroke-width: 2; stroke-dasharray: 4 3; }
.foot, .head { transition: rotate 0.08s; }
.shank { fill: #aab0b6; }
.grip { fill: #7a3a1e; stroke: #a85a30; }
.ferrule { fill: var(--brass); }
.square { fill: #24262a; }

.nudges, .strokes { display: grid; grid-auto-flow: column; grid-auto-columns: 1fr; gap: 0.35rem; }
button { padding-inline: 0.25rem; white-space: nowrap; touch-action: manipulation; }

.twist p { margin: 0.25rem 0 0; color: var(--muted-foreground); font-size: 0.85rem; text-align: center; }
.twist.is-twisted p { color: var(--fresh); }
.gauge {
  position: relative;
  height: 0.5rem;
  overflow: hidden;
  border-radius: 1rem;
  background: linear-gradient(90deg, #0a0806 49.5%, #a39d92 49.5% 50.5%, #0a0806 50.5%);
}
.gauge > div { position: absolute; height: 100%; background: var(--fresh); }

@media (max-width: 46rem) { .handle { max-width: 14rem; } }
