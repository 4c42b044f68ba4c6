p { margin: 0; color: #cfc4b2; }
ul { display: grid; gap: 0.25rem; margin: 0; padding: 0; list-style: none; }
li { display: grid; grid-template: "name figures bar mark listen" / 7.5rem 13rem minmax(0, 1fr) 5.5rem auto; align-items: center; gap: 0 0.5rem; margin: 0; padding: 0.25rem 0.4rem 0.25rem 0.75rem; border-radius: var(--radius); background: #15100b; white-space: nowrap; }
b { grid-area: name; }
strong { grid-area: mark; color: var(--fresh); font-size: 0.8rem; text-align: end; }
li > :global(button) { grid-area: listen; }
small { color: var(--muted-foreground); }

.figures { grid-area: figures; font-variant-numeric: tabular-nums; }
.rate { display: inline-block; min-width: 6rem; color: var(--glow); }
.aim { color: var(--aim); }

.bar, .muted { grid-area: bar; }
.bar { border-radius: 2px; background: #2b2218; }
.bar div { height: 0.5rem; border-radius: inherit; background: var(--brass); }
.is-out-of-step .bar div { background: var(--fresh); }

@media (max-width: 50rem) {
  li { grid-template: "name mark listen" "figures figures listen" "bar bar listen" / minmax(0, 1fr) auto auto; padding-block: 0.3rem 0.5rem; }
  .bar { margin-top: 0.15rem; }
}
