.ladder { display: grid; align-content: start; min-height: 2.75rem; font-size: 0.8rem; }
.rung { display: grid; grid-template-columns: 2.5rem 1fr 7.5rem; align-items: center; height: 1.375rem; }
.hertz { color: var(--glow); font-variant-numeric: tabular-nums; text-align: end; white-space: nowrap; }

.partials { position: relative; height: 1px; background: #4a3e2e; }
.partials span {
  position: absolute;
  width: 1.05rem;
  translate: -50% -50%;
  border-radius: 50%;
  background: #3b3125;
  color: #cfc4b2;
  font-size: 0.68rem;
  line-height: 1.05rem;
  text-align: center;
}
.partials .meets { z-index: 1; background: var(--glow); box-shadow: 0 0 8px var(--glow); color: #15100b; font-weight: 700; }
