.trace { width: 100%; border-radius: var(--radius); background: #0a0806; }
.heard { fill: url(#swell); stroke: #e9a63c; stroke-width: 0.5; }
.wanted { fill: var(--aim); opacity: 0.7; }
.second { stroke: #3b3125; }
.socket { fill: #2a1d0c; stroke: #6d511e; stroke-width: 2; }
.lamp { fill: #ffe2a3; filter: drop-shadow(0 0 8px var(--glow)); }
text { fill: var(--muted-foreground); font-size: 11px; }
.lane { fill: var(--aim); font-size: 12px; text-anchor: middle; }

@media (max-width: 40rem) { text, .lane { font-size: 18px; } }
