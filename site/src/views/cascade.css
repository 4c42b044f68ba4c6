.cascade { position: relative; flex: 1; display: grid; grid-template-columns: repeat(13, minmax(0, 1fr)); min-height: 12rem; margin: 0.75rem 0 1.75rem 3rem; }

.level { position: absolute; inset-inline: 0; border-top: 1px solid #3b3125; }
.level.is-true { border-color: #8d7f69; }
.level span { position: absolute; right: calc(100% + 0.4rem); translate: 0 -50%; color: var(--muted-foreground); font-size: 0.75rem; }

.column { position: relative; height: auto; padding: 0; border-radius: 0.3rem; background: none; }
.column:hover, .column[aria-pressed="true"] { background: rgb(255 226 160 / 0.1); }
.bar, .ending, .name { position: absolute; }
.bar { width: 34%; background: var(--kin); }
.bar.inherited { left: 16%; }
.bar.fresh { left: 50%; }
.inherited { --kin: var(--inherited); }
.fresh { --kin: var(--fresh); }
.ended { --kin: #f3ead8; }
.ending { inset-inline: 10%; height: 3px; margin-top: -1.5px; border-radius: 2px; background: #f3ead8; }
.name { top: calc(100% + 0.35rem); inset-inline: 0; font-size: 0.8rem; text-align: center; white-space: nowrap; }

@media (max-width: 40rem) {
  .cascade { margin-left: 2.25rem; }
  .name { font-size: 0.62rem; letter-spacing: -0.04em; }
}
